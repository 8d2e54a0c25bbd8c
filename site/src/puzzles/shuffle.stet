// Deals a new puzzle for any number, and always the same one, so that it can be shared.
import random { Rng }
import ../rules/forecast { can_force_win, winning_moves }
import ../rules/game { Game, first_record }
import ../rules/jukebox { Jukebox, Patron, Record, strongest_mood }
import ./puzzle { Puzzle, is_won_only_by_cutting }
import ./rack { Rack, Slot }

pub const shuffle_count = 99_999
pub type ShuffleNumber = Int where 1 <= it <= shuffle_count

const racks: List<Rack> = [
  Rack { rows: [2, 3, 2] },
  Rack { rows: [3, 2, 3] },
  Rack { rows: [3, 4, 3] },
]

const two_way_chance = 0.2

pub fn deal(number: ShuffleNumber) -> Puzzle {
  claim is_won_only_by_cutting(result)
  claim takes_some_finding(result.starting_position(:sunny))

  var rng = random.new(number)
  rack = racks[rng.below(racks.size)]
  loop {
    jukebox = Jukebox.of(random_records(rack.slots(), edit rng)) else continue
    puzzle = Puzzle { rack, jukebox }
    if puzzle.is_fair() and is_subtle(puzzle, :sunny) { return puzzle }
  }
}

// A loop of zero goes to Misty from either side, so a deal can be easier for her than for Sunny.
// Such a number is passed over and not dealt afresh, since its address may have been shared.
pub fn skip_easy_numbers(from: ShuffleNumber) -> ShuffleNumber {
  claim is_subtle_for_both(result)

  var number = from
  while not is_subtle(deal(number), :misty) { number = number % shuffle_count + 1 }
  number
}

pub spec fn is_subtle_for_both(number: ShuffleNumber) -> Bool {
  every opener: Patron { takes_some_finding(deal(number).starting_position(opener)) }
}

// At most two moves win, and neither cuts an arrow from the first record.
spec fn takes_some_finding(game: Game) -> Bool {
  winning = game.moves().filter(move => can_force_win(game.after(move), game.mover()))
  winning.size <= 2 and every move in winning {
    if move is :cut(arrow) { arrow.from != first_record }
  }
}

// A puzzle is too easy if many cuts win, or if one of them just closes a way out of the start.
fn is_subtle(puzzle: Puzzle, opener: Patron) -> Bool {
  cuts = winning_moves(puzzle.starting_position(opener))
  cuts.size <= 2 and cuts.all(cut => cut.arrow()?.from != first_record)
}

// No song is dealt twice, and the patrons get the labels in equal shares.
fn random_records(slots: [Slot], edit rng: Rng) -> List<Record> {
  moods = rng.sample(List.filled_by(2 * strongest_mood + 1, i => i - strongest_mood), slots.size)
  var pickers = List.filled_by(slots.size, id => Patron.all[id % 2])
  rng.shuffle(edit pickers)
  exits = random_exits(slots, edit rng)
  List.filled_by(slots.size, id => Record {
    mood: moods[id],
    picker: pickers[id],
    exits: exits[id],
  })
}

// Joins each pair of neighbors one way, the other way or both.
fn random_exits(slots: [Slot], edit rng: Rng) -> List<List<Int>> {
  var exits = List.filled(slots.size, List<Int>())
  for right, slot in slots {
    for left in 0..right {
      if not slot.touches(slots[left]) { continue }
      is_two_way = rng.chance(two_way_chance)
      is_rightward = rng.chance(0.5)
      if is_two_way or is_rightward { exits[left].push(right) }
      if is_two_way or not is_rightward { exits[right].push(left) }
    }
  }

  exits
}
