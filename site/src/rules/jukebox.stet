// A jukebox is a set of records, with arrows that say which may follow which.
import json { Json }

// Sunny wants to celebrate, and Misty wants to wallow.
pub table Patron | title: Str | ending: Str {
  sunny          | "Sunny"    | "cheerful"
  misty          | "Misty"    | "heartbroken"
}

pub Patron is Json

pub fn Patron.rival(self) -> Patron {
  claim result != self

  if self == :sunny { :misty } else { :sunny }
}

// There is one song for each mood in this range.
pub const strongest_mood = 9
pub type Mood = Int where -strongest_mood <= it <= strongest_mood

const most_records = 2 * strongest_mood + 1

// Records are known by their positions in the jukebox.
pub data Arrow { from: Int, to: Int }

pub Arrow is Json

// The picker chooses which of the exits plays next.
pub data Record { mood: Mood, picker: Patron, exits: List<Int> }

pub type Jukebox { pub readonly records: List<Record> }
  claim 1 <= @records.size <= most_records
  // Every record always keeps at least one exit, and every exit leads to a record.
  claim every record in @records { record.exits.size >= 1 }
  claim every record in @records {
    every to in record.exits { 0 <= to < @records.size }
  }
  claim every record in @records { record.exits.all_distinct(to => to) }

// Gives none if there are no records or too many, if one is a dead end, or if an arrow leads
// nowhere or is listed twice.
pub fn Jukebox.of(take records: List<Record>) -> Jukebox? {
  spec all_lead_on = every record in old records {
    record.exits.size >= 1
      and record.exits.all_distinct(to => to)
      and every to in record.exits { 0 <= to < old records.size }
  }

  claim (result is not none) == (1 <= old records.size <= most_records and all_lead_on)
  claim if result is some(jukebox) { jukebox.records == old records }

  count = records.size
  if count == 0 or count > most_records { return none }
  if records.any(record => record.exits.is_empty()) { return none }
  if records.any(record => has_repeats(record.exits)) { return none }
  if not records.all(record => record.exits.all(to => 0 <= to < count)) { return none }
  Jukebox { records }
}

fn has_repeats(exits: [Int]) -> Bool {
  claim result != exits.all_distinct(to => to)

  for i, to in exits {
    if exits[..i].has(to) { return true }
  }

  false
}

pub fn Jukebox.has(self, arrow: Arrow) -> Bool {
  0 <= arrow.from < @records.size and @records[arrow.from].exits.has(arrow.to)
}

pub fn Jukebox.arrows(self) -> List<Arrow> {
  claim every arrow: Arrow { result.has(arrow) == @has(arrow) }
  claim result.all_distinct(arrow => arrow)

  var found = List<Arrow>()
  for from in 0..@records.size {
    invariant every arrow: Arrow { found.has(arrow) == (@has(arrow) and arrow.from < from) }

    found += @arrows_from(from)
  }

  found
}

pub fn Jukebox.arrows_from(self, from: Int) -> List<Arrow> {
  require 0 <= from < @records.size
  claim every arrow: Arrow { result.has(arrow) == (@has(arrow) and arrow.from == from) }
  claim result.all_distinct(arrow => arrow)

  @records[from].exits.map(to => Arrow { from, to })
}

// An arrow can be cut unless it's the last way out of its record.
pub fn Jukebox.can_cut(self, arrow: Arrow) -> Bool {
  @has(arrow) and @records[arrow.from].exits.any(to => to != arrow.to)
}

pub fn Jukebox.without(self, cut: Arrow) -> Jukebox {
  require @can_cut(cut)
  claim every arrow: Arrow { result.has(arrow) == (@has(arrow) and arrow != cut) }
  claim result.records.size == @records.size
  claim every i, record in @records {
    result.records[i].mood == record.mood and result.records[i].picker == record.picker
  }

  var records = @records
  records[cut.from].exits.retain(to => to != cut.to)
  Jukebox { records }
}

// Turns every record over to its B-side, which sets Misty the puzzle that Sunny had, except that a
// loop of zero is now in the opener's favor.
pub fn Jukebox.flipped(self) -> Jukebox {
  claim result.records.size == @records.size
  claim every id, record in @records {
    b_side = result.records[id]
    b_side.mood + record.mood == 0
      and b_side.picker != record.picker
      and b_side.exits == record.exits
  }

  Jukebox {
    records: @records.map(record => {
      Record { mood: -record.mood, picker: record.picker.rival(), exits: record.exits }
    }),
  }
}
