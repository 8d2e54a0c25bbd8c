// The replies that the opponent has given in this tab. They aren't saved, so a reload clears them.
import ../puzzles/selection { Selection }
import ../rules/game { Move }
import ../rules/jukebox { Patron }
import ../rules/opponent { Strength }
import ../rules/replies { Replies }
import ./play
import ./seats

pub data Occasion { selection: Selection, side: Patron, strength: Strength, opening: Move }

var remembered = Map<Occasion, Replies>()

pub fn replies(occasion: Occasion) -> Replies { @remembered.get(occasion) else Replies() }

// What this game's reply is remembered under. It's none before the opening, and against a friend.
pub fn this_occasion() -> Occasion? {
  Occasion {
    selection: play.selection,
    side: seats.side,
    strength: try seats.strength,
    opening: try play.history.moves.first(),
  }
}

// The replies that the opponent's next move should differ from. For a pick, there are none.
pub fn earlier_replies() -> Replies {
  if play.game.is_cutting() and this_occasion() is some(now) { replies(now) } else { Replies() }
}

// While this game's reply stands, it's the latest to its opening, and this is the one before it.
pub live last_time: Move? = if play.game.is_cutting() {
  none
} else {
  this_occasion().map(now => replies(now))?.previous
}

pub fn remember_any_reply() {
  if play.history.moves is [_, reply] and this_occasion() is some(now) { add(now, reply) }
}

fn add(occasion: Occasion, reply: Move) {
  @remembered.get_or_insert(occasion, Replies()).add(reply)
}
