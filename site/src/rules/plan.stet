// How a patron wins from a position, whatever their rival does.
import ./forecast { can_force_win, favorite, winning_moves }
import ./game { Game, Move, most_moves_left }
import ./jukebox { Patron }

// Each branch is the plan from one move later. Where there are none, the game is an ending.
pub type Plan { pub readonly game: Game, pub readonly winner: Patron, branches: List<Plan> }
  claim every branch in @branches { branch.winner == @winner }
  claim if @game.is_over() { @game.winner() == @winner and @branches.is_empty() }
  // It has one move wherever the winner chooses.
  claim if not @game.is_over() and @game.mover() == @winner {
    @branches.size == 1
      and any move in @game.moves() { identical(@branches[0].game, @game.after(move)) }
  }
  // It has every legal move wherever the loser does.
  claim if @game.mover() != @winner {
    @branches.size == @game.moves().size
      and every i, move in @game.moves() { identical(@branches[i].game, @game.after(move)) }
  }

// The winning plan with the fewest endings, and of those, the fewest turns.
pub fn Plan.simplest(game: Game) -> Plan {
  decreases most_moves_left(game)
  claim identical(result.game, game) and can_force_win(game, result.winner)
  claim every other: Plan {
    if identical(other.game, game) { result.bulk() <= other.bulk() }
  }

  winner = favorite(game)
  if game.is_over() or game.mover() != winner {
    return Plan {
      game,
      winner,
      branches: game.moves().map(move => Plan.simplest(game.after(move))),
    }
  }

  branch = winning_moves(game)
      .map(move => Plan.simplest(game.after(move)))
      .min_by(plan => plan.bulk())
    else panic("the favorite has a winning move")
  Plan { game, winner, branches: [branch] }
}

// How many endings there are, and how many turns they take in all.
fn Plan.bulk(self) -> (Int, Int) {
  endings = @leaves()
  (endings.size, endings.sum(ending => ending.turns()))
}

fn Plan.leaves(self) -> List<Game> {
  claim not result.is_empty()
  claim every ending in result { ending.winner() == @winner and can_end_as(@game, ending) }
  claim every listed: List<Game> {
    if every ending in result { listed.has(ending) } { can_steer_to(@game, @winner, listed) }
  }

  if @game.is_over() { [@game] } else { @branches.flat_map(branch => branch.leaves()) }
}

pub fn Plan.endings(self) -> List<Game> {
  // Each ending is a legal game that the winner wins.
  claim not result.is_empty()
  claim every ending in result { ending.winner() == @winner and can_end_as(@game, ending) }

  // No choice of the loser's is left out.
  claim can_steer_to(@game, @winner, result)

  // The best total for the loser comes first, and for equal totals, the shorter game.
  claim every i in 1..result.size {
    (earlier, later) = (result[i - 1], result[i])
    if earlier.total() == later.total() {
      earlier.turns() <= later.turns()
    } else {
      (earlier.total() > later.total()) == (@winner == :misty)
    }
  }

  @leaves().sorted_by(ending => {
    (if @winner == :sunny { ending.total() } else { -ending.total() }, ending.turns())
  })
}

// Legal moves lead from this game to that ending.
spec fn can_end_as(game: Game, ending: Game) -> Bool {
  decreases most_moves_left(game)

  if game.is_over() { return identical(game, ending) }
  any move: Move { game.allows(move) and can_end_as(game.after(move), ending) }
}

// Whatever their rival does, the patron can make the game end as one of these.
spec fn can_steer_to(game: Game, patron: Patron, endings: [Game]) -> Bool {
  decreases most_moves_left(game)

  if game.is_over() { return endings.has(game) }
  if game.mover() == patron {
    any move: Move {
      game.allows(move) and can_steer_to(game.after(move), patron, endings)
    }
  } else {
    every move: Move {
      not game.allows(move) or can_steer_to(game.after(move), patron, endings)
    }
  }
}

// The winner's cut or pass, if that's where the plan starts.
pub fn Plan.winners_cut(self) -> Move? {
  if not @game.is_cutting() or @game.mover() != @winner { return none }
  if @branches[0].game.cuts[@game.cuts.size] is some(arrow) { Move.cut(arrow) } else { Move.pass }
}
