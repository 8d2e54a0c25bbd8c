// The winner's plan, as a list of its endings.
import ../rules/game { Game }
import ../rules/plan { Plan }
import ../state/stage
import ./press { Press }
import ./words { journey, route, signed, titles }

pub view Endings(plan: Plan) {
  <section class="plan panel {plan.winner.name}" aria-label="The winner’s plan">
    <h2 id="plan-title">
      "{plan.winner.title}’s plan has {stage.endings.size.with_noun("ending", "endings")}"
    </h2>
    <p class="gist">{gist(plan)}</p>
    <div class="endings" role="radiogroup" aria-label="Endings">
      for place, ending in stage.endings key place { <Ending place={place} ending={ending}/> }
    </div>
  </section>
}

fn gist(plan: Plan) -> Text {
  if plan.game.is_over() {
    return "The last turn decided it, so this is the game that was played."
  }

  (winner, loser) = (plan.winner.title, plan.winner.rival().title)
  move = plan.winners_cut()
    else return "From turn {plan.game.turns() + 1} on, {winner} wins, whatever {loser} picks."
  cut = if move.arrow() is some(arrow) { route(plan.game, arrow) } else { "nothing" }
  "{winner} cuts {cut}, and then wins, whatever {loser} picks."
}

// On a phone the board is out of sight from here, so a click brings it back. An arrow key doesn't,
// and nor does the end of a double click on Show me why.
view Ending(place: Int, ending: Game) {
  <label class="ending">
    <input
      type="radio"
      name="ending"
      checked={stage.chosen == place}
      on.change={stage.choose_ending(place)}
      on.click={if Press.of(event) == :first_click { Window.scroll_into_view("jukebox") }}
    />
    <span>
      <span class="journey">{journey(ending)}": "<strong>{signed(ending.total())}</strong></span>
      <small>"Loop: {titles(ending, ending.final_loop())}"</small>
    </span>
  </label>
}

pub view ShowMeWhy(id: HtmlName, start: Game, ...button) {
  <button
    ...
    id={id}
    class="small"
    on.click={
      stage.open_plan(start, id)

      // Where both can't be seen at once, the board comes first.
      Window.scroll_into_view("plan-title")
      Window.scroll_into_view("jukebox")
      Window.focus("stepper")
    }
  >
    "Show me why"
  </button>
}
