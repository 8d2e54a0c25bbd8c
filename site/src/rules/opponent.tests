import ./samples { cut, diamond_after, tangle }

fn always_wins(game: Game, patron: Patron, edit rng: Rng) -> Bool {
  if game.is_over() { return game.winner() == patron }
  moves: List<Move> = if game.mover() == patron {
    [choose(game, :full, edit rng)]
  } else {
    game.moves()
  }

  moves.all(move => always_wins(game.after(move), patron, edit rng))
}

test "at full strength, the favorite beats every line of play" (seed: Int, opener: Patron) {
  game = Game(tangle(seed), opener)
  var rng = random.new(seed)
  expect always_wins(game, favorite(game), edit rng)
}

test "the weaker the opponent, the more often it misses the one winning cut" {
  var rng = random.new(1)
  misses = Strength.all.map(strength => {
    List
      .filled_by(200, _ => choose(diamond_after([:pass]), strength, edit rng))
      .count(move => move != cut(0, 2))
  })

  expect misses[0] > misses[1] > misses[2] and misses[2] == 0
}
