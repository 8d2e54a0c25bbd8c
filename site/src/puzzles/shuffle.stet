// Deals a new puzzle for any number, and always the same one, so that it can be shared.
import random { Rng }
import ../rules/forecast { winning_moves }
import ../rules/game { first_record }
import ../rules/jukebox { Jukebox, Patron, Record, strongest_mood }
import ./puzzle { Puzzle }
import ./rack { Rack, Slot }

pub const shuffle_count = 99_999
pub type ShuffleNumber = Int where 1 <= it <= shuffle_count

const racks: List<Rack> = [
  Rack { rows: [2, 3, 2] },
  Rack { rows: [3, 2, 3] },
  Rack { rows: [3, 4, 3] },
]

const two_way_chance = 0.2

pub fn deal(number: ShuffleNumber) -> Puzzle {
  var rng = random.new(number)
  rack = racks[rng.below(racks.size)]
  loop {
    jukebox = Jukebox.of(random_records(rack.slots(), edit rng)) else continue
    puzzle = Puzzle { rack, jukebox }
    if puzzle.is_fair() and is_subtle(puzzle) { return puzzle }
  }
}

// A puzzle is too easy if many cuts win, or if one of them just closes a way out of the start.
fn is_subtle(puzzle: Puzzle) -> Bool {
  cuts = winning_moves(puzzle.opening(:sunny))
  cuts.size <= 2 and cuts.all(cut => cut.arrow()?.from != first_record)
}

// No song is dealt twice, and the patrons get the labels in equal shares.
fn random_records(slots: [Slot], edit rng: Rng) -> List<Record> {
  moods = rng.sample(List.filled_by(2 * strongest_mood + 1, i => i - strongest_mood), slots.size)
  var pickers = List.filled_by(slots.size, id => Patron.all[id % 2])
  rng.shuffle(edit pickers)
  exits = random_exits(slots, edit rng)
  List.filled_by(slots.size, id => Record {
    mood: moods[id],
    picker: pickers[id],
    exits: exits[id],
  })
}

// Joins each pair of neighbors one way, the other way or both.
fn random_exits(slots: [Slot], edit rng: Rng) -> List<List<Int>> {
  var exits = List.filled(slots.size, List<Int>())
  for right, slot in slots {
    for left in 0..right {
      if not slot.touches(slots[left]) { continue }
      is_two_way = rng.chance(two_way_chance)
      is_rightward = rng.chance(0.5)
      if is_two_way or is_rightward { exits[left].push(right) }
      if is_two_way or not is_rightward { exits[right].push(left) }
    }
  }

  exits
}
