// The plan that's open, and which of its endings is chosen. This knows nothing of the game in hand,
// so looking at a plan can't change that.
import ../rules/game { Game }
import ../rules/plan { Plan }
import ./sound

pub var plan: Plan? = none
pub var chosen = 0

// The id of the button that opened it.
var opened_by = ""

pub live is_open = @plan is not none
pub live endings: List<Game> = if @plan is some(plan) { plan.endings() } else { [] }
pub live ending: Game? = if @is_open { @endings[@chosen] } else { none }

pub fn open(start: Game, button_id: Str) {
  @plan = Plan.simplest(start)
  @chosen = 0
  @opened_by = button_id
}

pub fn choose(place: Int) { @chosen = place }

// This goes round from the last ending to the first, and back.
pub fn step(places: Int) { choose((@chosen + places).floor_mod(@endings.size)) }

pub fn close() {
  if not @is_open { return }
  @plan = none
  sound.hush()
}

pub fn close_and_refocus() {
  close()
  Window.focus(@opened_by)
}
