// Who wins from a position if both patrons play perfectly.
import ./game { Game, Move, most_moves_left }
import ./jukebox { Patron }

// This is what it means for a patron to have a win, whatever their rival does.
pub spec fn can_force_win(game: Game, patron: Patron) -> Bool {
  decreases most_moves_left(game)

  if game.is_over() { return game.winner() == patron }
  if game.mover() == patron {
    any move: Move {
      game.allows(move) and can_force_win(game.after(move), patron)
    }
  } else {
    every move: Move {
      not game.allows(move) or can_force_win(game.after(move), patron)
    }
  }
}

// The one patron who can force a win. A game is short enough to search to its very end.
pub fn favorite(game: Game) -> Patron {
  decreases most_moves_left(game)
  claim can_force_win(game, result) and not can_force_win(game, result.rival())

  if game.winner() is some(winner) { return winner }
  mover = game.mover()
  for move in game.moves() {
    if favorite(game.after(move)) == mover { return mover }
  }

  mover.rival()
}

pub fn winning_moves(game: Game) -> List<Move> {
  claim every move: Move {
    result.has(move) == (game.allows(move) and can_force_win(game.after(move), game.mover()))
  }

  game.moves().filter(move => favorite(game.after(move)) == game.mover())
}
