// The openings that finished games began with, and the notes on them.
import json { Json }
import storage
import ../puzzles/selection { Selection }
import ../rules/game { Move }
import ../rules/jukebox { Patron }
import ../rules/notes { OpeningNote, notes_on }
import ./play
import ./seats

pub data Attempt { selection: Selection, side: Patron, opening: Move }

Attempt is Json

// Each is its own key, so it's kept just once, and two tabs can't write over each other's.
live attempts = storage.records<Attempt>("tried")

// Notes show only before the first cut of a game against the page.
pub live notes: List<OpeningNote> = if play.history.moves.is_empty() and seats.is_against_page {
  notes_on(play.game, openings())
} else {
  []
}

pub fn note_any_finished_game() {
  if play.game.is_over() and seats.is_against_page {
    add(Attempt { selection: play.selection, side: seats.side, opening: play.history.moves[0] })
  }
}

fn add(attempt: Attempt) { @attempts.set(json.encode(attempt), attempt) }

pub fn forget_these() {
  for name, attempt in copy @attempts.all {
    if is_for_this_game(attempt) { @attempts.remove(name) }
  }
}

fn openings() -> List<Move> {
  @attempts.all.values()
    .filter(attempt => is_for_this_game(attempt))
    .map(attempt => attempt.opening)
}

fn is_for_this_game(attempt: Attempt) -> Bool {
  attempt.selection == play.selection and attempt.side == seats.side
}
