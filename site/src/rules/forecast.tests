import ./jukebox { Jukebox }
import ./samples { cut, diamond_after, follow, tangle }

test "Sunny has to go round by the record that Misty can't turn back from" {
  expect winning_moves(diamond_after([:pass, :pass])) == [follow(0, 2)]
  expect favorite(diamond_after([:pass, :pass, follow(0, 1)])) == :misty
}

test "the forecast allows for the cut that's still to come" {
  expect winning_moves(diamond_after([:pass])) == [cut(0, 2)]
  expect winning_moves(diamond_after([])) == [cut(0, 1), cut(1, 0)]
}

// Every way for a patron to settle on one exit for each of their records.
fn strategies(jukebox: Jukebox, patron: Patron) -> List<List<Int>> {
  var found: List<List<Int>> = [[]]
  for record in jukebox.records {
    exits = if record.picker == patron { record.exits[..] } else { record.exits[..1] }
    found = found.flat_map(strategy => exits.map(exit => strategy + [exit]))
  }

  found
}

// Sixty is a multiple of every loop's length, so the second sixty records are whole laps.
fn long_run_mood(jukebox: Jukebox, sunny: [Int], misty: [Int]) -> Int {
  var id = 0, total = 0
  for step in 0..120 {
    record = jukebox.records[id]
    if step >= 60 { total += record.mood }
    id = if record.picker == :sunny { sunny[id] } else { misty[id] }
  }

  total
}

// Ehrenfeucht and Mycielski showed in 1979 that these two games always have the same winner.
test "the first loop has the same winner as playing forever" (seed: Int) {
  jukebox = tangle(seed)
  sunny_wins = strategies(jukebox, :sunny).any(sunny => {
    strategies(jukebox, :misty).all(misty => long_run_mood(jukebox, sunny, misty) > 0)
  })

  expect (favorite(Game(jukebox, :sunny).after(:pass).after(:pass)) == :sunny) == sunny_wins
}
