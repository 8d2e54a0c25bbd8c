// The game in hand, and the address that names it. Only a move (turns.stet) or a command
// (commands.stet) changes it.
import ../puzzles/selection { Selection }
import ../rules/game { Move }
import ../rules/history { History }
import ../rules/review { Review }
import ./address
import ./awards
import ./seats

pub var selection = first_selection()
pub var puzzle = @selection.puzzle()
pub var history = History(@puzzle.starting_position(seats.side))

// Whether this game has had a hint or an undo.
pub var had_help = false

pub live game = @history.game()

pub live review = Review.of(@history)
pub live is_persons_turn = not @game.is_over() and seats.people.has(@game.mover())
pub live turn_to_undo = @history.last_choice_by(seats.people)

// A board with no move on it isn't a new game if help counts against it.
pub live is_new = @history.moves.is_empty() and not @had_help

fn first_selection() -> Selection {
  address.linked_selection() else :night(awards.first_night_to_win(seats.side))
}

// Returns false if the rules don't allow the move.
internal fn add(move: Move) -> Bool {
  if not @history.play(move) { return false }

  // A bare address is left alone until the game begins, so that it can be bookmarked.
  if @history.moves.size == 1 { address.show(@selection, seats.side) }
  true
}

internal fn count_help() { @had_help = true }

internal fn rewind(turn: Int) {
  @history.rewind(turn)
  count_help()
}

internal fn start(chosen: Selection) {
  @selection = chosen
  @puzzle = chosen.puzzle()
  start_over()
}

internal fn start_over() {
  @history = History(@puzzle.starting_position(seats.side))
  @had_help = false
  address.show(@selection, seats.side)
}
