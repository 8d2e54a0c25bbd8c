// Choosing a side and an opponent.
import ../rules/jukebox { Patron }
import ../state/commands
import ../state/seats { Rival }
import ./faces { Portrait }

table goal(patron: Patron) -> Str {
  :sunny => "Celebrates if the loop adds up to more than 0"
  :misty => "Wallows if the loop adds up to 0 or less"
}

pub view Booth() {
  <section class="booth panel" aria-label="Sides">
    <div class="patrons">
      for patron in Patron.all { <Seat patron={patron}/> }
    </div>
    <label>
      "Opponent"
      <select value={seats.current.rival} on.change={commands.run(:choose_rival(value))}>
        for rival in Rival.all { <option value={rival.name}>{rival.label}</option> }
      </select>
    </label>
    <small class="muted">"Changing sides or opponents restarts the game."</small>
  </section>
}

view Seat(patron: Patron) {
  live is_yours = seats.side == patron

  <button
    class="plain seat {patron.name}"
    aria-label="Play as {patron.title}"
    aria-describedby="goal-{patron.name}"
    aria-pressed={@is_yours}
    on.click={commands.run(:choose_side(patron))}
  >
    <span class="who">
      <Portrait patron={patron}/>
      <strong>{patron.title}</strong>
      if @is_yours { <span class="you">"You"</span> }
    </span>
    <small id="goal-{patron.name}">{goal(patron)}</small>
  </button>
}
