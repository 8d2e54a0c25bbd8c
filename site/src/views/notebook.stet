// The list of the openings that have been tried.
import ../rules/game { Game }
import ../rules/notes { OpeningNote }
import ../state/tried
import ./endings { ShowMeWhy }
import ./mark { CaptionedMark }
import ./words { route }

pub view Notebook(start: Game, notes: [OpeningNote]) {
  <section class="notebook panel" aria-label="Cuts I’ve tried">
    <header>
      <h2>"Cuts I’ve tried"</h2>
      <button class="small" on.click={tried.forget_these()}>"Forget these"</button>
    </header>
    <p class="tally muted">"{notes.size} of {start.moves().size} openings tried"</p>
    <ul>
      for note in notes key note.opening { <Entry start={start} note={note}/> }
    </ul>
  </section>
}

view Entry(start: Game, note: OpeningNote) {
  live name = if note.opening.arrow() is some(arrow) { route(start, arrow) } else { "Cut nothing" }
  live number = start.moves().find(note.opening) else panic("a note is about a legal opening")

  <li>
    <span id="note-{@number}" class="note">
      {@name}" "<CaptionedMark note={note}/>
    </span>
    if not note.can_win {
      <ShowMeWhy
        id="why-{@number}"
        start={start.after(note.opening)}
        aria-describedby="note-{@number}"
      />
    }
  </li>
}
