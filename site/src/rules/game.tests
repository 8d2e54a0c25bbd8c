import ./jukebox { Mood, Record }
import ./samples { cut, diamond_after, follow }

test "the opener cuts, then the rival, and then the labels say who picks" {
  expect diamond_after([]).mover() == :sunny
  expect diamond_after([:pass]).mover() == :misty
  expect diamond_after([:pass, :pass]).mover() == :sunny
  expect diamond_after([:pass, :pass, follow(0, 2)]).mover() == :misty
}

test "there's no playing before the cuts, and no third cut" {
  expect not diamond_after([:pass]).allows(follow(0, 1))
  expect diamond_after([cut(0, 1), :pass]).moves() == [follow(0, 2)]
}

test "the second cut can't take the exit that the first one left" {
  expect diamond_after([cut(0, 1)]).moves() == [:pass, cut(1, 0), cut(1, 3), cut(3, 1), cut(3, 2)]
}

test "the records on the way to the loop don't count" {
  game = diamond_after([:pass, :pass, follow(0, 1), follow(1, 3), follow(3, 2), follow(2, 3)])
  expect game.final_loop() == [3, 2]
  expect game.total() == 4 and game.winner() == :sunny
  expect game.moves().is_empty()
}

test "a total of one celebrates, and zero or less wallows" {
  (mood, winner) = each((Mood(1), Patron.sunny), (Mood(0), Patron.misty), (Mood(-1), Patron.misty))
  single = Jukebox.of([Record { mood, picker: :sunny, exits: [0] }]) else panic("it has an exit")
  expect Game(single, :sunny).after(:pass).after(:pass).after(follow(0, 0)).winner() == winner
}

test "in the largest jukebox, either arrow from any record may be cut, but not both" {
  records = List.filled_by(19, id => Record { mood: 0, picker: :sunny, exits: [id, (id + 1) % 19] })
  game = Game(Jukebox.of(records) else panic("each record has two exits"), :sunny)
  for id in 0..19 {
    (stay, go_on) = (cut(id, id), cut(id, (id + 1) % 19))
    expect game.allows(stay) and not game.after(stay).allows(go_on)
    expect game.allows(go_on) and not game.after(go_on).allows(stay)
  }
}
