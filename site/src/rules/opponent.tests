import ./jukebox { Jukebox, Record }
import ./samples { cut, diamond_after, fan, follow, history_of, tangle }

fn always_wins(game: Game, patron: Patron, edit rng: Rng) -> Bool {
  if game.is_over() { return game.winner() == patron }
  moves: List<Move> = if game.mover() == patron {
    [choose(game, :full, edit rng)]
  } else {
    game.moves()
  }

  moves.all(move => always_wins(game.after(move), patron, edit rng))
}

test "at full strength, the favorite beats every line of play" (seed: Int, opener: Patron) {
  game = Game(tangle(seed), opener)
  var rng = random.new(seed)
  expect always_wins(game, favorite(game), edit rng)
}

test "the weaker the opponent, the more often it misses the one winning cut" {
  var rng = random.new(1)
  misses = Strength.all.map(strength => {
    List
      .filled_by(200, _ => choose(diamond_after([:pass]), strength, edit rng))
      .count(move => move != cut(0, 2))
  })

  expect misses[0] > misses[1] > misses[2] and misses[2] == 0
}

// Sunny is to pick from these exits, and has lost unless Misty strays to record 5 or 6. Misty has
// no way to do that from record 1, one way from record 2, and two from record 3.
fn lost_with_exits(exits: [Int]) -> Game {
  jukebox = Jukebox.of([
    Record { mood: 0, picker: :sunny, exits },
    Record { mood: 0, picker: :misty, exits: [0, 1, 2, 4] },
    Record { mood: 0, picker: :misty, exits: [4, 5] },
    Record { mood: 0, picker: :misty, exits: [4, 5, 6] },
    Record { mood: -1, picker: :misty, exits: [4] },
    Record { mood: 1, picker: :misty, exits: [5] },
    Record { mood: 1, picker: :misty, exits: [6] },
  ]) else panic("the exits lead to records")

  history_of(jukebox, [:pass, :pass]).game()
}

test "with no win to be had, it leaves its rival the most ways to slip" (seed: Int) {
  var rng = random.new(seed)
  expect choose(lost_with_exits([1, 3, 2]), :full, edit rng) == follow(0, 3)
}

test "it plays on in a lost game rather than end it" (seed: Int) {
  var rng = random.new(seed)
  expect choose(lost_with_exits([0, 1]), :full, edit rng) == follow(0, 1)
  expect choose(lost_with_exits([1, 0]), :full, edit rng) == follow(0, 1)
}

fn replies_to(game: Game, strength: Strength, tries: Int, seed: Int) -> List<Move> {
  var rng = random.new(seed), earlier = Replies(), given = List<Move>()
  for _ in 0..tries {
    reply = choose(game, strength, edit rng, earlier: earlier)
    earlier.add(reply)
    expect earlier.previous == given.last()
    given.push(reply)
  }

  given
}

test "each round has every reply once, or at full strength every winning one if there is one" (
  seed: Int,
  strength: Strength,
) {
  start = Game(tangle(seed), :sunny)
  game = start.after(start.moves()[seed.floor_mod(start.moves().size)])
  winning = game.moves().filter(move => favorite(game.after(move)) == :misty)
  expected = if strength == :full and not winning.is_empty() { winning } else { game.moves() }
  given = replies_to(game, strength, 3 * expected.size, seed)
  for round in given.chunks(expected.size) { expect expected.all(reply => round.has(reply)) }
  for i in 1..given.size { expect given[i] != given[i - 1] or expected.size == 1 }
}

test "at full strength, it repeats its one winning cut rather than give a new one" (seed: Int) {
  expect replies_to(diamond_after([:pass]), :full, 3, seed) == [cut(0, 2), cut(0, 2), cut(0, 2)]
}

test "with no win to be had, the one cut that leaves no way to slip comes last in its round" {
  game = history_of(fan([1, -1, 2]), [:pass]).game()
  expect replies_to(game, :full, 4, 1).find(cut(0, 2)) == 3
}
