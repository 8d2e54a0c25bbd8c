// Looks back over a finished game for the choice that made its ending unavoidable.
import ./forecast { can_force_win, favorite, winning_moves }
import ./game { Game, Move, most_moves_left }
import ./history { History }
import ./jukebox { Patron }

pub data Review {
  winner: Patron,
  // From this turn on, the loser couldn't avoid the ending without the winner's help.
  deciding_turn: Int,
  // If the deciding turn was the loser's slip, these are the moves that would have won instead.
  better_moves: List<Move>,
  // From this turn on, not even a slip by the winner could have changed who won.
  sealing_turn: Int,
}

pub fn Review.of(history: History) -> Review? {
  claim (result is none) == (not history.game().is_over() or history.moves.is_empty())
  claim if result is some(review) {
    history.game().winner() == review.winner
      and decides(history, review.deciding_turn, review.winner)
  }

  claim if result is some(review) {
    is_fair_advice(review, history.positions[review.deciding_turn])
  }

  claim if result is some(review) { seals(history, review.sealing_turn, review.winner) }

  winner = try history.game().winner()
  if history.moves.is_empty() { return none }
  turn = deciding_turn(history, winner)
  before = history.positions[turn]
  Review {
    winner,
    deciding_turn: turn,
    better_moves: if favorite(before) == winner { [] } else { winning_moves(before) },
    sealing_turn: history.positions.find_last_where(game => could_win(game, winner.rival())) else 0,
  }
}

// The winner's plan starts just after the deciding turn. If that was the winner's opening, it
// starts after the loser's reply.
pub fn plan_start(history: History, review: Review) -> Game {
  turn = review.deciding_turn
  is_winners_opening = turn == 0 and history.positions[0].mover() == review.winner
  history.positions[turn + if is_winners_opening { 2 } else { 1 }]
}

pub proof fn the_plan_is_the_winners(history: History, review: Review) {
  require Review.of(history) == review, history.positions[0].cuts.is_empty()
  claim can_force_win(plan_start(history, review), review.winner)
}

// The winner had a forced win at every point after this turn, and no earlier turn is like that.
spec fn decides(history: History, turn: Int, winner: Patron) -> Bool {
  0 <= turn < history.moves.size
    and (turn == 0 or not can_force_win(history.positions[turn], winner))
    and every later in turn + 1..history.positions.size {
      can_force_win(history.positions[later], winner)
    }
}

// No line of play could change the winner after this turn, and no earlier turn is like that.
spec fn seals(history: History, turn: Int, winner: Patron) -> Bool {
  0 <= turn < history.moves.size
    and (turn == 0 or not cannot_lose(history.positions[turn], winner))
    and every later in turn + 1..history.positions.size {
      cannot_lose(history.positions[later], winner)
    }
}

// Every line of play ends in this patron's favor, however badly they choose.
spec fn cannot_lose(game: Game, patron: Patron) -> Bool {
  decreases most_moves_left(game)

  if game.is_over() { return game.winner() == patron }
  every move: Move {
    not game.allows(move) or cannot_lose(game.after(move), patron)
  }
}

// Nobody is blamed unless they lost and could have won, and the moves held up to them are exactly
// those that would have won.
spec fn is_fair_advice(review: Review, before: Game) -> Bool {
  if can_force_win(before, review.winner) { return review.better_moves.is_empty() }
  loser = review.winner.rival()
  before.mover() == loser and not review.better_moves.is_empty() and every move: Move {
    review.better_moves.has(move)
      == (before.allows(move) and can_force_win(before.after(move), loser))
  }
}

fn deciding_turn(history: History, winner: Patron) -> Int {
  require history.game().winner() == winner, not history.moves.is_empty()
  claim decides(history, result, winner)

  var turn = history.moves.size - 1
  while turn > 0 and favorite(history.positions[turn]) == winner { turn -= 1 }
  turn
}

// Whether any line of play at all ends in this patron's favor.
fn could_win(game: Game, patron: Patron) -> Bool {
  decreases most_moves_left(game)
  claim result != cannot_lose(game, patron.rival())

  game.winner() == patron or game.moves().any(move => could_win(game.after(move), patron))
}
