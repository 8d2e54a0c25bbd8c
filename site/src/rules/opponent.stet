// The patron whom the page plays.
import random { Rng }
import ./forecast { can_force_win, favorite, winning_moves }
import ./game { Game, Move }
import ./jukebox { Patron }
import ./replies { Replies }

pub table Strength | careless_percent: Int {
  tipsy            | 70
  regular          | 30
  full             | 0
}

// The brief's rule: at full strength, the opponent chooses a winning arrow whenever its position
// has one. That includes its cut, so it never lets a won game go.
pub spec fn keeps_any_win(position: Game, chosen: Move) -> Bool {
  position.allows(chosen) and every move in position.moves() {
    if can_force_win(position.after(move), position.mover()) {
      can_force_win(position.after(chosen), position.mover())
    }
  }
}

// Only its cut has earlier replies to vary from.
pub fn choose(game: Game, strength: Strength, edit rng: Rng, earlier: Replies = Replies()) -> Move {
  require not game.is_over()
  claim game.allows(result)
  claim if strength == :full { keeps_any_win(game, result) }
  claim not repeats_needlessly(game, strength, earlier, result)

  // With no win to be had, it plays on if it can, and leaves its rival as many ways to slip as any
  // move that's new to this round would.
  claim if strength == :full and not can_force_win(game, game.mover()) {
    every move in game.moves() {
      if not earlier.round.has(move) and not game.after(move).is_over() {
        not game.after(result).is_over() and slips_after(game, result) >= slips_after(game, move)
      }
    }
  }

  is_careless = rng.below(100) < strength.careless_percent
  choices = if is_careless {
    earlier.due(game.moves())
  } else {
    best_moves(game, strength, earlier)
  }

  chosen = choices[rng.below(choices.size)]
  prove if strength == :full and not can_force_win(game, game.mover()) {
    every move in game.moves() {
      earlier.round.has(move)
        or traps(game.after(move), game.mover()) <= traps(game.after(chosen), game.mover())
    }
  }

  chosen
}

// Whether this reply is a repeat, though there was a newer one that this strength could have given.
pub spec fn repeats_needlessly(
  game: Game,
  strength: Strength,
  earlier: Replies,
  reply: Move,
) -> Bool {
  any other in game.moves() {
    is_newer = (earlier.round.has(reply) and not earlier.round.has(other))
      or (earlier.round.last() == reply and other != reply)
    is_newer and (strength != :full or keeps_any_win(game, other))
  }
}

// How many of the replies to a move would give the patron who made it a forced win.
spec fn slips_after(game: Game, move: Move) -> Int {
  require game.allows(move)

  next = game.after(move)
  next.moves().count(reply => can_force_win(next.after(reply), game.mover()))
}

// With no win to be had, the best moves are those that give the rival the most ways to go wrong.
fn best_moves(game: Game, strength: Strength, earlier: Replies) -> List<Move> {
  winning = winning_moves(game)

  // Full strength would sooner repeat itself than let a win go.
  if strength == :full and not winning.is_empty() { return earlier.due(winning) }
  due = earlier.due(game.moves())
  due_wins = due.filter(move => winning.has(move))
  if not due_wins.is_empty() { return due_wins }
  trickiest =
    due.max_by(move => traps(game.after(move), game.mover())) else panic("nobody is ever stuck")
  [trickiest]
}

// How many of the next moves would hand the game to the underdog. Ending it counts as worst of all.
fn traps(game: Game, underdog: Patron) -> Int {
  claim if not game.is_over() {
    result == game.moves().count(move => can_force_win(game.after(move), underdog))
  }

  if game.is_over() { return -1 }
  game.moves().count(move => favorite(game.after(move)) == underdog)
}
