// The advice that has been asked for. It lasts until the position changes.
import ../rules/forecast { winning_moves }
import ../rules/game { Move }
import ./play

var is_showing = false

// It's none until it's asked for, and empty if no move wins.
pub live advice: List<Move>? = if @is_showing { advised_moves() } else { none }

// Once the game is over, the advice is about the turn that decided it.
fn advised_moves() -> List<Move> {
  if play.review is some(review) { review.better_moves } else { winning_moves(play.game) }
}

internal fn show() {
  @is_showing = true
  play.count_help()
}

internal fn hide() { @is_showing = false }
