// How a patron wins from a position, whatever their rival does.
import ./forecast { can_force_win, favorite, winning_moves }
import ./game { Game, Move, most_moves_left }
import ./jukebox { Patron }

// `branches[i]` is the plan after `moves[i]`. Where there are none, the game is an ending.
pub type Plan {
  pub readonly game: Game,
  pub readonly winner: Patron,
  moves: List<Move>,
  branches: List<Plan>,
}
  claim @branches.size == @moves.size and @moves.is_empty() == @game.is_over()
  claim every i, move in @moves {
    @game.allows(move) and identical(@branches[i].game, @game.after(move))
  }
  claim every branch in @branches { branch.winner == @winner }
  claim can_force_win(@game, @winner)
  // It has one move wherever the winner chooses, and every legal move wherever the loser does.
  claim if @game.mover() == @winner {
    @moves.size <= 1
  } else {
    @moves == @game.moves() and every move: Move { @moves.has(move) == @game.allows(move) }
  }

// The favorite's plan with the fewest endings, and of those, the fewest turns.
pub fn Plan.simplest(game: Game) -> Plan {
  decreases most_moves_left(game)
  claim identical(result.game, game) and not can_force_win(game, result.winner.rival())
  claim is_simplest(result)

  winner = favorite(game)
  is_winners_turn = not game.is_over() and game.mover() == winner
  moves = if is_winners_turn { winning_moves(game) } else { game.moves() }
  branches = moves.map(move => Plan.simplest(game.after(move)))
  if not is_winners_turn {
    plan = Plan { game, winner, moves, branches }
    proof simplest_where_the_loser_chooses(plan)
    return plan
  }

  best = place_of_simplest(branches)
  plan = Plan { game, winner, moves: [moves[best]], branches: [branches[best]] }
  proof simplest_where_the_winner_chooses(plan, moves, branches)
  plan
}

fn place_of_simplest(plans: [Plan]) -> Int {
  require not plans.is_empty()
  claim 0 <= result < plans.size and every plan in plans { is_as_simple(plans[result], plan) }

  var best = 0
  for place, plan in plans {
    if plan.bulk() < plans[best].bulk() { best = place }
  }

  best
}

// How many endings there are, and how many turns they take in all.
fn Plan.bulk(self) -> (Int, Int) {
  claim result == (ending_count(self), turn_count(self))

  endings = @leaves()
  (endings.size, endings.sum(ending => ending.turns()))
}

fn Plan.leaves(self) -> List<Game> {
  claim not result.is_empty()
  claim every ending in result { ending.winner() == @winner and can_end_as(@game, ending) }
  claim every listed: List<Game> {
    if every ending in result { listed.has(ending) } { can_steer_to(@game, @winner, listed) }
  }

  claim result.size == ending_count(self)
    and result.sum(ending => ending.turns()) == turn_count(self)

  if @game.is_over() { return [@game] }
  var found = List<Game>()
  for at, branch in @branches {
    invariant at == 0 or not found.is_empty()
    invariant every ending in found { ending.winner() == @winner and can_end_as(@game, ending) }
    invariant every listed: List<Game> {
      if every ending in found { listed.has(ending) } {
        every i in 0..at { can_steer_to(@branches[i].game, @winner, listed) }
      }
    }

    invariant found.size == @branches[..at].sum(done => ending_count(done))

    found += branch.leaves()
  }

  found
}

pub fn Plan.endings(self) -> List<Game> {
  // Each ending is a legal game that the winner wins.
  claim not result.is_empty()
  claim every ending in result { ending.winner() == @winner and can_end_as(@game, ending) }

  // No choice of the loser's is left out, and there's one ending for each way through the plan.
  claim can_steer_to(@game, @winner, result) and result.size == ending_count(self)

  // The best total for the loser comes first, and for equal totals, the shorter game.
  claim every i in 1..result.size {
    (earlier, later) = (result[i - 1], result[i])
    if earlier.total() == later.total() {
      earlier.turns() <= later.turns()
    } else {
      (earlier.total() > later.total()) == (@winner == :misty)
    }
  }

  @leaves().sorted_by(ending => {
    (if @winner == :sunny { ending.total() } else { -ending.total() }, ending.turns())
  })
}

// The winner's cut or pass, if that's where the plan starts.
pub fn Plan.winners_cut(self) -> Move? {
  if @game.is_cutting() and @game.mover() == @winner { @moves[0] } else { none }
}

// Legal moves lead from this game to that ending.
spec fn can_end_as(game: Game, ending: Game) -> Bool {
  decreases most_moves_left(game)

  if game.is_over() { return identical(game, ending) }
  any move: Move { game.allows(move) and can_end_as(game.after(move), ending) }
}

// Whatever their rival does, the patron can make the game end as one of these.
spec fn can_steer_to(game: Game, patron: Patron, endings: [Game]) -> Bool {
  decreases most_moves_left(game)

  if game.is_over() { return endings.has(game) }
  if game.mover() == patron {
    any move: Move {
      game.allows(move) and can_steer_to(game.after(move), patron, endings)
    }
  } else {
    every move: Move {
      not game.allows(move) or can_steer_to(game.after(move), patron, endings)
    }
  }
}

spec fn is_simplest(plan: Plan) -> Bool {
  every other: Plan {
    if have_one_goal(plan, other) { is_as_simple(plan, other) }
  }
}

spec fn have_one_goal(plan: Plan, other: Plan) -> Bool {
  identical(other.game, plan.game) and other.winner == plan.winner
}

// A plan is simpler if it has fewer endings, or as many and fewer turns summed over them.
spec fn is_as_simple(plan: Plan, other: Plan) -> Bool {
  (ending_count(plan), turn_count(plan)) <= (ending_count(other), turn_count(other))
}

spec fn ending_count(plan: Plan) -> Int {
  if plan.game.is_over() { 1 } else { plan.branches.sum(branch => ending_count(branch)) }
}

spec fn turn_count(plan: Plan) -> Int {
  if plan.game.is_over() {
    plan.game.turns()
  } else {
    plan.branches.sum(branch => turn_count(branch))
  }
}

proof fn simplest_where_the_loser_chooses(plan: Plan) {
  require plan.game.is_over() or plan.game.mover() != plan.winner
  require every branch in plan.branches { is_simplest(branch) }
  claim is_simplest(plan)

  prove every other: Plan {
    if have_one_goal(plan, other) { is_as_simple(plan, other) }
  } by {
    simple_branches_add_up(plan.branches, other.branches)
  }
}

proof fn simplest_where_the_winner_chooses(plan: Plan, moves: [Move], options: [Plan]) {
  spec game = plan.game

  require not game.is_over(), game.mover() == plan.winner, moves.size == options.size
  require every move: Move {
    if game.allows(move) and can_force_win(game.after(move), plan.winner) { moves.has(move) }
  }

  require every i, move in moves {
    game.allows(move) and identical(options[i].game, game.after(move))
  }

  require every option in options { option.winner == plan.winner }
  require every option in options { is_simplest(option) }
  require every option in options { is_as_simple(plan.branches[0], option) }

  claim is_simplest(plan)

  prove every other: Plan {
    if have_one_goal(plan, other) { is_as_simple(plan, other) }
  } by {
    if other.moves.first() is some(move) and moves.find(move) is some(i) {
      prove if have_one_goal(plan, other) { is_as_simple(options[i], other.branches[0]) }
    }
  }
}

proof fn simple_branches_add_up(ours: [Plan], theirs: [Plan]) {
  claim if ours.size == theirs.size
      and every i in 0..ours.size { is_as_simple(ours[i], theirs[i]) } {
    (ours.sum(branch => ending_count(branch)), ours.sum(branch => turn_count(branch)))
      <= (theirs.sum(branch => ending_count(branch)), theirs.sum(branch => turn_count(branch)))
  }

  if ours.size > 0 and theirs.size > 0 { simple_branches_add_up(ours[1..], theirs[1..]) }
}
