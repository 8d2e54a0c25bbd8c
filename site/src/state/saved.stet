// What the browser remembers between visits.
import json { Json }
import storage
import ../rules/jukebox { Patron }
import ../rules/opponent { Strength }

pub table Rival | label: Str                 | strength: Strength? {
  tipsy         | "Tipsy"                    | :tipsy
  regular       | "A regular"                | :regular
  full          | "Full strength"            | :full
  friend        | "A friend, on this device" | none
}

// The person takes one side and cuts first, and the rival takes the other.
pub data Seats { side: Patron = :sunny, rival: Rival = :full }

Rival is Json
Seats is Json

live seats_slot = storage.slot("seats", Seats {})

pub live seats = @seats_slot.value

// Each is saved alone, since a tab's other seat may be from a link, or older than another tab's.
pub fn keep_side(side: Patron) { @seats_slot.change(it => it.side = side) }
pub fn keep_rival(rival: Rival) { @seats_slot.change(it => it.rival = rival) }
