// What the openings that have been tried were worth.
import ./forecast { can_force_win, favorite }
import ./game { Game, Move }

pub data OpeningNote { opening: Move, can_win: Bool }

// A note is worked out from the jukebox that it's shown on, and never saved, so it can't be stale.
pub fn notes_on(start: Game, tried: [Move]) -> List<OpeningNote> {
  // Every note is true, and is about a legal opening that was tried.
  claim every note in result {
    tried.has(note.opening)
      and start.allows(note.opening)
      and note.can_win == can_force_win(start.after(note.opening), start.mover())
  }

  // Each of those openings has just one.
  claim every opening in tried {
    if start.allows(opening) {
      any note in result { note.opening == opening }
    }
  }

  claim result.all_distinct(note => note.opening)

  start.moves().filter(opening => tried.has(opening)).map(opening => {
    OpeningNote { opening, can_win: favorite(start.after(opening)) == start.mover() }
  })
}
