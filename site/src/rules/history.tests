import ./samples { cut, diamond_history, follow }

test "a move against the rules is refused" {
  var history = diamond_history([])
  expect not history.play(each(cut(2, 3), follow(0, 1)))
  expect history == diamond_history([])
}

test "rewinding past a cut brings its arrow back" {
  var history = diamond_history([cut(0, 1), cut(3, 2), follow(0, 2)])
  history.rewind(1)
  expect history == diamond_history([cut(0, 1)])
}

test "a record with one exit isn't a choice" {
  history = diamond_history([cut(0, 1), :pass, follow(0, 2), follow(2, 3)])
  expect history.last_choice_by([:sunny]) == 0
  expect history.last_choice_by([:sunny, :misty]) == 1
  expect diamond_history([]).last_choice_by([:sunny]) is none
}
