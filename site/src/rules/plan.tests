import ../puzzles/set_list { night }
import ./samples { cut, diamond_after, fan, follow, history_of, tangle }

test "a finished game is its own only ending" {
  game = diamond_after([:pass, :pass, follow(0, 1), follow(1, 0)])
  plan = Plan.simplest(game)
  expect plan.winner == :misty and plan.endings() == [game] and plan.winners_cut() is none
}

test "the endings that come closest for the loser are listed first, from either side" {
  sad = fan([-4, -1, -7])
  (jukebox, totals) = each((sad, [-1, -4, -7]), (sad.flipped(), [1, 4, 7]))
  plan = Plan.simplest(history_of(jukebox, [:pass, :pass]).game())
  expect plan.endings().map(ending => ending.total()) == totals
}

test "the winner cuts if that saves an ending, and otherwise passes" {
  expect Plan.simplest(history_of(fan([-1, -2]), [:pass]).game()).winners_cut() == cut(0, 1)
  expect Plan.simplest(history_of(fan([-1]), [:pass]).game()).winners_cut() == Move.pass
}

test "on the last night, a pass is answered in four endings" {
  plan = Plan.simplest(night(10).puzzle.starting_position(:sunny).after(:pass))
  expect plan.winners_cut() == cut(0, 1)
  expect plan.endings().map(ending => ending.played) == [[0, 3, 1, 4], [0, 2], [0, 3, 1], [0, 3, 4]]
  expect plan.endings().map(ending => ending.total()) == [-3, -4, -4, -7]
}

// The endings and turns of every winning plan, with no choice made along the way.
fn every_bulk(game: Game, winner: Patron, turns_taken: Int) -> List<(Int, Int)> {
  if game.is_over() {
    return if game.winner() == winner { [(1, turns_taken)] } else { [] }
  }

  after_each = game.moves().map(move => every_bulk(game.after(move), winner, turns_taken + 1))
  if game.mover() == winner { return after_each.flat_map(bulks => bulks) }

  var sums: List<(Int, Int)> = [(0, 0)]
  for bulks in after_each {
    with_repeats = sums.flat_map(sum => bulks.map(bulk => (sum.0 + bulk.0, sum.1 + bulk.1)))
    sums = Set.of(with_repeats).keys()
  }

  sums
}

test "of all the winning plans, none is simpler" (seed: Int, opener: Patron) {
  start = Game(tangle(seed), opener)
  for opening in start.moves() {
    plan = Plan.simplest(start.after(opening))
    expect every_bulk(plan.game, plan.winner, 1).min() == plan.bulk()
  }
}
