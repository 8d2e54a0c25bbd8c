// The replies that the opponent has given in this tab. They aren't saved, so a reload clears them.
import ../puzzles/selection { Selection }
import ../rules/game { Move }
import ../rules/jukebox { Patron }
import ../rules/opponent { Strength }
import ../rules/replies { Replies }

pub data Occasion { selection: Selection, side: Patron, strength: Strength, opening: Move }

var remembered = Map<Occasion, Replies>()

pub fn replies(occasion: Occasion) -> Replies { @remembered.get(occasion) else Replies() }

pub fn add(occasion: Occasion, reply: Move) {
  @remembered.get_or_insert(occasion, Replies()).add(reply)
}
