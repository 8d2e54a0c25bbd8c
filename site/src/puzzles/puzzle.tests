import ../rules/forecast { winning_moves }
import ../rules/samples { cut, diamond }
import ../rules/jukebox { Arrow, Record }
import ./set_list { night, night_count }
import ./shuffle { ShuffleNumber, deal, skip_easy_numbers }

fn expect_playable(puzzle: Puzzle) {
  slots = puzzle.rack.slots()
  expect slots.size == puzzle.jukebox.records.size
  expect puzzle.jukebox.arrows().all(arrow => slots[arrow.from].touches(slots[arrow.to]))
  expect Set.of(puzzle.jukebox.records.map(record => record.mood)).size == slots.size
  expect puzzle.is_fair()
}

test "a puzzle isn't fair if it can be won without a cut" {
  rack = Rack { rows: [1, 2, 1] }
  expect Puzzle { rack, jukebox: diamond() }.is_fair()
  expect not Puzzle { rack, jukebox: diamond().without(Arrow { from: 1, to: 0 }) }.is_fair()
}

test "a puzzle isn't fair if one of its records can never play" {
  stray = Record { mood: 1, picker: :sunny, exits: [0] }
  jukebox = Jukebox.of(diamond().records + [stray]) else panic("the stray record has an exit")
  expect not Puzzle { rack: Rack { rows: [2, 3] }, jukebox }.is_fair()
}

test "every night is playable" { expect_playable(night(each(1..=night_count)).puzzle) }

test "every shuffle is playable" (number: ShuffleNumber) { expect_playable(deal(number)) }

test "a new shuffle has one or two winning cuts from either side, and none at the start" {
  puzzle = deal(skip_easy_numbers(each(1..=50)))
  for opener in Patron.all {
    cuts = winning_moves(puzzle.starting_position(opener))
    expect cuts.size is 1 | 2
    expect cuts.all(move => move is :cut(arrow) and arrow.from != 0)
  }
}

// Misty has five winning cuts in number 126, and one at the start in number 43.
test skip_easy_numbers {
  42  => 42
  43  => 44
  126 => 127
}

test "a shuffle's number decides its deal" {
  expect deal(7) == deal(7)
  expect deal(7) != deal(8)
}

// These are the deals that the page first gave. Each record is its mood, its picker and its exits.
test "an address that has been shared goes on giving the same jukebox" {
  expect spelled_out(2) == "5S23 -4M04 0S5 4S1246 -7S6 1M3 -1M45"
  expect spelled_out(3) == "7S12 -6S34 0M035 6S015 -8M37 9M238 -9M34579 -5S4 -7S6 4M78"
  expect spelled_out(43) == "-2S23 6M4 2S01 5M026 7S1257 -1M236 -5S5 -9M45"
  expect spelled_out(99_999) == "1S1 -6M34 -7S035 9S0256 -2M1367 -4M8 -8S4589 4M69 2S69 -3M6"
}

fn spelled_out(number: ShuffleNumber) -> Text {
  records = deal(number).jukebox.records.map(record => {
    exits = record.exits.map(to => "{to}").join("")
    "{record.mood}{record.picker.title[..1]}{exits}"
  })

  records.join(" ")
}

// These answers came from a separate program, which was written to search for good nights.
test "each night has just these winning cuts, from either side" {
  opener = each(Patron.sunny, Patron.misty)
  expect List.filled_by(
    night_count,
    i => winning_moves(night(i + 1).puzzle.starting_position(opener)),
  )
    == [
      [cut(0, 1), cut(1, 0)],
      [cut(1, 2)],
      [cut(2, 0), cut(5, 2)],
      [cut(3, 5)],
      [cut(2, 3)],
      [cut(7, 9), cut(8, 9)],
      [cut(3, 0)],
      [cut(2, 1)],
      [cut(2, 3), cut(3, 6)],
      [cut(4, 3)],
    ]
}
