// The openings that finished games began with.
import json { Json }
import storage
import ../puzzles/selection { Selection }
import ../rules/game { Move }
import ../rules/jukebox { Patron }

pub data Attempt { selection: Selection, side: Patron, opening: Move }

Attempt is Json

// Each is its own key, so it's kept just once, and two tabs can't write over each other's.
live attempts = storage.records<Attempt>("tried")

pub fn add(attempt: Attempt) { @attempts.set(json.encode(attempt), attempt) }

pub fn openings(selection: Selection, side: Patron) -> List<Move> {
  @attempts.all.values()
    .filter(attempt => attempt.is_on(selection, side))
    .map(attempt => attempt.opening)
}

pub fn forget(selection: Selection, side: Patron) {
  for name, attempt in copy @attempts.all {
    if attempt.is_on(selection, side) { @attempts.remove(name) }
  }
}

fn Attempt.is_on(self, selection: Selection, side: Patron) -> Bool {
  @selection == selection and @side == side
}
