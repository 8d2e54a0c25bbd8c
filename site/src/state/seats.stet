// Who plays each side in this tab, and the seats that the browser remembers for the next visit.
import json { Json }
import storage
import ../rules/jukebox { Patron }
import ../rules/opponent { Strength }
import ./address

pub table Rival | label: Str                 | strength: Strength? {
  tipsy         | "Tipsy"                    | :tipsy
  regular       | "A regular"                | :regular
  full          | "Full strength"            | :full
  friend        | "A friend, on this device" | none
}

// The person takes one side and cuts first, and the rival takes the other.
pub data Seats { side: Patron = :sunny, rival: Rival = :full }

Rival is Json
Seats is Json

live remembered = storage.slot("seats", Seats {})

// A tab keeps its own copy, so that a change in another tab can't disturb its game.
pub var current = Seats {
  ..@remembered.value,
  side: address.linked_side() else @remembered.value.side,
}

pub live side = @current.side

// How well the page plays the other side. It's none if a friend does.
pub live strength = @current.rival.strength
pub live is_against_page = @strength is not none

// The patrons whom a person plays.
pub live people: List<Patron> = if @is_against_page { [@side] } else { Patron.all }

internal fn change(chosen: Seats) { @current = chosen }

// Each is saved alone, since a tab's other seat may be from a link, or older than another tab's.
pub fn remember_side(side: Patron) { @remembered.change(it => it.side = side) }
pub fn remember_rival(rival: Rival) { @remembered.change(it => it.rival = rival) }
