// The game that's on the jukebox.
import ../puzzles/set_list { night }
import ../rules/game { Move }
import ../rules/history { History }

pub var puzzle = night(1).puzzle
pub var history = History(night(1).puzzle.opening(:sunny))

pub live game = @history.game()
pub live is_persons_turn = not @game.is_over()

pub fn can_make(move: Move) -> Bool { @is_persons_turn and @game.allows(move) }

pub fn make(move: Move) {
  if @is_persons_turn { _ = @history.play(move) }
}

pub fn start_over() { @history.rewind(0) }
