// The patron whom the page plays.
import random { Rng }
import ./forecast { can_force_win, favorite, winning_moves }
import ./game { Game, Move }
import ./jukebox { Patron }

pub table Strength | careless_percent: Int {
  tipsy            | 70
  regular          | 30
  full             | 0
}

pub fn choose(game: Game, strength: Strength, edit rng: Rng) -> Move {
  require not game.is_over()
  claim game.allows(result)

  // At full strength, it chooses a winning move whenever there is one. That includes its cut.
  claim if strength == :full {
    every move in game.moves() {
      if can_force_win(game.after(move), game.mover()) {
        can_force_win(game.after(result), game.mover())
      }
    }
  }

  // So it never lets a won game go.
  claim if strength == :full and can_force_win(game, game.mover()) {
    can_force_win(game.after(result), game.mover())
  }

  // With no win to be had, it plays on if it can, and leaves its rival the most ways to slip.
  claim if strength == :full and not can_force_win(game, game.mover()) {
    every move in game.moves() {
      if not game.after(move).is_over() {
        not game.after(result).is_over() and slips_after(game, result) >= slips_after(game, move)
      }
    }
  }

  is_careless = rng.below(100) < strength.careless_percent
  choices = if is_careless { game.moves() } else { best_moves(game) }
  choices[rng.below(choices.size)]
}

// How many of the replies to a move would give the patron who made it a forced win.
spec fn slips_after(game: Game, move: Move) -> Int {
  require game.allows(move)

  next = game.after(move)
  next.moves().count(reply => can_force_win(next.after(reply), game.mover()))
}

// With no win to be had, the best moves are those that give the rival the most ways to go wrong.
fn best_moves(game: Game) -> List<Move> {
  winning = winning_moves(game)
  if not winning.is_empty() { return winning }
  trickiest = game.moves().max_by(move => traps(game.after(move), game.mover()))
    else panic("nobody is ever stuck")
  [trickiest]
}

// How many of the next moves would hand the game to the underdog. Ending it counts as worst of all.
fn traps(game: Game, underdog: Patron) -> Int {
  if game.is_over() { return -1 }
  game.moves().count(move => favorite(game.after(move)) == underdog)
}
