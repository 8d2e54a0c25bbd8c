// The jukebox itself. Its lights take the color of whoever is to move, and at last of the winner.
import ../rules/game { Game }
import ../state/hints
import ../state/medley
import ../state/play
import ../state/what_if
import ./board { Board }
import ./tray { Tray }
import ./weather { Weather }
import ./words { advice, journey, signed, title }

pub view Cabinet() {
  live lit_for = play.shown_game.winner() else play.shown_game.mover()

  <section
    id="jukebox"
    class="cabinet {@lit_for.name}"
    class.what-if={what_if.is_open}
    aria-label="Jukebox"
  >
    <div class="glass">
      <div class="marquee">
        <p class="billing">{play.selection.title()}</p>
        <div role="status">
          <h2>{headline(play.shown_game)}</h2>
          <p id="detail" class="detail">{detail(play.shown_game)}</p>
        </div>
      </div>
      <Board/>
      if medley.is_playing { <Weather winner={@lit_for}/> }
      <Tray/>
    </div>
  </section>
}

// A hint's words are over the board, and come before it where both can't be seen at once.
pub fn scroll_to_hint() {
  Window.scroll_into_view("board")
  Window.scroll_into_view("detail")
}

fn headline(game: Game) -> Text {
  if what_if.is_open {
    return "What if… ending {what_if.chosen + 1} of {what_if.endings.size}"
  }

  if game.winner() is some(winner) { return "{winner.title} wins" }
  mover = game.mover().title
  if not play.is_persons_turn { return "{mover} is choosing…" }
  if game.is_cutting() { "{mover}, cut one arrow" } else { "{mover}, pick a record" }
}

fn detail(game: Game) -> Text {
  if what_if.is_open { return "{journey(game)}: {signed(game.total())}" }
  if game.winner() is some(winner) {
    return "The loop adds up to {signed(game.total())}, so the medley is {winner.ending}."
  }

  if hints.advice is some(moves) {
    if moves.is_empty() {
      return "Nothing wins from here unless {game.mover().rival().title} slips."
    }

    return "To win, {advice(game, moves)}."
  }

  if not game.is_cutting() { return "Now playing: {title(game, game.current())}" }
  if not play.is_persons_turn { return "{game.mover().title} may cut an arrow too." }
  goal = if game.mover() == :sunny { "more than 0" } else { "0 or less" }
  "Press a bright arrow. You want a loop that adds up to {goal}."
}
