import ./samples { cut, diamond_history, fan, follow, history_of }

test "an unfinished game has no review" {
  expect Review.of(diamond_history([:pass, :pass, follow(0, 1)])) is none
}

test "a win that never slipped goes back to the first cut" {
  history = diamond_history([cut(0, 1), :pass, follow(0, 2), follow(2, 3), follow(3, 2)])
  expect Review.of(history)
    == Review { winner: :sunny, deciding_turn: 0, better_moves: [], sealing_turn: 0 }
}

test "a pass can be the slip, long before the ending is sealed" {
  history = diamond_history([:pass, cut(0, 2), follow(0, 1), follow(1, 0)])
  expect Review.of(history) == Review {
    winner: :misty,
    deciding_turn: 0,
    better_moves: [cut(0, 1), cut(1, 0)],
    sealing_turn: 3,
  }
}

test "when the lead changes hands several times, the last slip decides" {
  history = diamond_history([:pass, :pass, follow(0, 1), follow(1, 0)])
  expect Review.of(history)
    == Review { winner: :misty, deciding_turn: 2, better_moves: [follow(0, 2)], sealing_turn: 3 }
}

test "an ending isn't sealed while even the last of several exits could change it" {
  history = history_of(fan([1, 2, 3, -1]), [:pass, :pass, follow(0, 1), follow(1, 1)])
  expect Review.of(history)?.sealing_turn == 2
}

test "an ending that was never in doubt is sealed from the first turn" {
  history = history_of(fan([1, 2]), [:pass, :pass, follow(0, 1), follow(1, 1)])
  expect Review.of(history)?.sealing_turn == 0
}

test "a plan starts after the loser's slip, or after the reply to the winner's opening" {
  (turns_kept, history) = each(
    (1, diamond_history([:pass, cut(0, 2), follow(0, 1), follow(1, 0)])),
    (2, diamond_history([:pass, :pass, follow(0, 2), follow(2, 3), follow(3, 2)])),
    (3, diamond_history([:pass, :pass, follow(0, 1), follow(1, 0)])),
    (2, diamond_history([cut(0, 1), cut(3, 1), follow(0, 2), follow(2, 3), follow(3, 2)])),
  )
  review = Review.of(history) else panic("the game is over")
  expect plan_start(history, review) == history.positions[turns_kept]
}
