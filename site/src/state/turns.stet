// Every move is made here, whether it's a person's or the page's.
import ../rules/game { Move }
import ../rules/opponent { keeps_any_win, repeats_needlessly }
import ./hints
import ./memory
import ./play
import ./prize
import ./seats
import ./stage
import ./tried

// A person's move is ignored unless the jukebox is offering it.
pub fn make(move: Move) {
  if stage.scene.offers(move) { advance(move) }
}

internal fn advance(move: Move) {
  // However a move is made for the full-strength opponent, it keeps a win if there is one.
  proved require if seats.current.rival == :full and play.game.mover() != seats.side {
    keeps_any_win(play.game, move)
  }

  // However a reply is made for the opponent, it's no needless repeat of those that are remembered.
  proved require if play.game.is_cutting()
      and play.game.mover() != seats.side
      and memory.this_occasion() is some(now) {
    not repeats_needlessly(play.game, now.strength, memory.replies(now), move)
  }

  if play.add(move) { announce(move) }
}

// Each of these modules decides for itself whether the move concerns it.
fn announce(move: Move) {
  hints.hide()
  memory.remember_any_reply()
  prize.hang_any_earned()
  tried.note_any_finished_game()
  stage.sound_out(move)
}
