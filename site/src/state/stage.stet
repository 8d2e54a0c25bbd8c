// What the jukebox shows and plays. That's the game in hand, unless a plan is open over it, and
// then it's one of the plan's endings.
import ../music/score { Bar }
import ../rules/game { Game, Move }
import ../rules/jukebox { Patron }
import ../rules/notes { OpeningNote }
import ../rules/plan { Plan }
import ./hints
import ./play
import ./sound
import ./tried

// A what-if has its ending's place in the plan's list, and the length of that list.
pub type Phase = cutting | picking | won(Patron) | what_if(place: Int, count: Int)

// The fields that have a default belong to the game in hand, so a what-if leaves them out.
pub data Scene {
  game: Game,
  phase: Phase,
  is_persons_turn: Bool = false,
  advice: List<Move>? = none,
  deciding_move: Move? = none,
  notes: List<OpeningNote> = [],
}

pub fn Scene.offers(self, move: Move) -> Bool { @is_persons_turn and @game.allows(move) }

pub fn Scene.note_on(self, opening: Move) -> OpeningNote? {
  @notes.first_where(note => note.opening == opening)
}

// Closing a plan goes back to the button that opened it, and to the game's own pause.
data WayBack { button_id: Text = "", was_paused: Bool = false }

pub var plan: Plan? = none
pub var chosen = 0
var way_back = WayBack {}
var is_paused = false

pub live endings: List<Game> = if @plan is some(plan) { plan.endings() } else { [] }

pub live scene = if @plan is none {
  Scene {
    game: play.game,
    phase: phase_of(play.game),
    is_persons_turn: play.is_persons_turn,
    advice: hints.advice,
    deciding_move: play.review.map(review => play.history.moves[review.deciding_turn]),
    notes: tried.notes,
  }
} else {
  Scene { game: @endings[@chosen], phase: :what_if(@chosen, @endings.size) }
}

// Any finished game on the stage has a medley, which medley.stet keeps in time.
pub live is_medley_playing = @scene.game.is_over() and not @is_paused

fn phase_of(game: Game) -> Phase {
  if game.winner() is some(winner) { return :won(winner) }
  if game.is_cutting() { :cutting } else { :picking }
}

// A plan opens playing. Asking again for the one that's open only goes back to its first ending.
pub fn open_plan(start: Game, button_id: Str) {
  choose_ending(0)
  if @plan?.game == start { return }
  close_plan()
  @way_back = WayBack { button_id, was_paused: @is_paused }
  @plan = Plan.simplest(start)
  @is_paused = false
}

pub fn choose_ending(place: Int) { @chosen = place }

// This goes round from the last ending to the first, and back.
pub fn step(places: Int) { choose_ending((@chosen + places).floor_mod(@endings.size)) }

pub fn close_plan() {
  if @plan is none { return }
  @plan = none
  set_paused(@way_back.was_paused)
}

pub fn close_plan_and_refocus() {
  close_plan()
  Window.focus(@way_back.button_id)
}

pub fn toggle_pause() { set_paused(not @is_paused) }

// A position that's been left takes its sound and its pause with it.
internal fn reset_sound() { set_paused(false) }

// Whatever was playing breaks off, even if a medley is about to start.
fn set_paused(is_paused: Bool) {
  @is_paused = is_paused
  sound.hush()
}

pub fn phrase_of(id: Int) -> Bar { score.phrase(@scene.game.jukebox.records[id].mood) }

// A record's phrase can't break into a medley.
pub fn listen_to(id: Int) {
  if not @is_medley_playing { sound.play_now(phrase_of(id)) }
}

// A move is heard as the record that it brings up, or else as a snip. The last starts the medley.
internal fn sound_out(move: Move) {
  if @scene.phase == :picking {
    listen_to(@scene.game.current())
  } else if move is :cut(_) {
    sound.play_now(score.snip())
  }
}
