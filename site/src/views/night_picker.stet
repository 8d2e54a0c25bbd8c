// The dialog that lists the nights and what's been won on each.
import widgets/dialog
import ../puzzles/set_list { NightNumber, night, night_count }
import ../state/awards
import ../state/commands
import ../state/play
import ../state/seats
import ./trophy { Trophy }

pub view NightPicker(on.close) {
  <dialog.Dialog class="roomy" aria-label="Set list" on.close={on.close()}>
    <h2>"{seats.side.title}’s set list"</h2>
    <p class="muted">
      "Every night can be won. Beat the house for a silver record, or beat it at full strength "
      "with no hint or undo for a gold one."
    </p>
    <div class="nights">
      for number in 1..=night_count { <NightButton number={number} on.pick={on.close()}/> }
    </div>
    <button on.click={on.close()}>"Close"</button>
  </dialog.Dialog>
}

view NightButton(number: NightNumber, on.pick) {
  <button
    class="plain night"
    aria-pressed={play.selection == :night(number)}
    on.click={
      commands.run(:select(:night(number)))
      on.pick()
    }
  >
    metal = awards.best(number, seats.side)
    <Trophy metal={metal}/>
    <span>
      <strong>"{number}. {night(number).title}"</strong>
      <small>
        "{night(number).puzzle.jukebox.records.size} records"
        if metal is some(won) { " · won {won.name}" }
      </small>
    </span>
  </button>
}
