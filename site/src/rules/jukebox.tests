import ./samples { diamond }

test "a jukebox needs records, and each needs an exit that leads somewhere" {
  expect Jukebox.of([]) is none
  expect Jukebox.of([Record { mood: 1, picker: :sunny, exits: [] }]) is none
  expect Jukebox.of([Record { mood: 1, picker: :sunny, exits: [1] }]) is none
  expect Jukebox.of([Record { mood: 1, picker: :sunny, exits: [0] }]) is not none
}

test "an arrow can't be listed twice, or a record's only way out would count as a choice" {
  expect Jukebox.of([Record { mood: 1, picker: :sunny, exits: [0, 0] }]) is none
}

test "a record's last exit can't be cut, even when a cut made it the last" {
  expect not diamond().can_cut(Arrow { from: 2, to: 3 })
  expect diamond().can_cut(Arrow { from: 0, to: 2 })
  expect not diamond().without(Arrow { from: 0, to: 1 }).can_cut(Arrow { from: 0, to: 2 })
}

test "an arrow that isn't there can't be cut" {
  expect not diamond().can_cut(Arrow { from: 0, to: 3 })
  expect not diamond().can_cut(Arrow { from: 9, to: 0 })
}

test "the B-side has the opposite moods and pickers, and the same arrows" {
  flipped = diamond().flipped()
  expect flipped.records.map(record => record.mood) == [-5, 7, 4, -8]
  expect flipped.records.map(record => record.picker) == [:misty, :sunny, :sunny, :misty]
  expect flipped.arrows() == diamond().arrows()
}
