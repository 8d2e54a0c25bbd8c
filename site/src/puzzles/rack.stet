// Records sit in staggered rows. Arrows join only neighbors, so that none of them cross.

// How many records each row holds, from the top.
pub data Rack { rows: List<Int> }

// A column is half a record's spacing, since each row is offset from the next.
pub data Slot { column: Int, row: Int }

pub fn Slot.touches(self, other: Slot) -> Bool {
  ((@column - other.column).abs(), (@row - other.row).abs()) is (2, 0) | (1, 1)
}

// Each record's slot, going from left to right and then down.
pub fn Rack.slots(self) -> List<Slot> {
  widest = @rows.max() else return []
  var slots = List<Slot>()
  for row, count in @rows {
    for place in 0..count { slots.push(Slot { column: widest - count + 2 * place, row }) }
  }

  slots.sorted_by(slot => (slot.column, slot.row))
}
