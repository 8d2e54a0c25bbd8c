// A note's mark differs in shape as well as in color: a tick in a circle, or a cross in a square.
import ../rules/notes { OpeningNote }

pub fn worth(note: OpeningNote) -> Str {
  if note.can_win { "can win" } else { "loses" }
}

// This goes inside an <svg>, and is about 30 across.
pub view Mark(note: OpeningNote) {
  <g class="mark" class.winning={note.can_win}>
    if note.can_win {
      <circle r="15"/>
      <path d="M-7 0L-2 6L7 -6"/>
    } else {
      <rect x="-13" y="-13" width="26" height="26" rx="3"/>
      <path d="M-6 -6L6 6M6 -6L-6 6"/>
    }
  </g>
}

pub view CaptionedMark(note: OpeningNote) {
  <strong class="worth" class.winning={note.can_win}>
    <svg viewBox="-16 -16 32 32" aria-hidden="true"><Mark note={note}/></svg>
    {worth(note)}
  </strong>
}
