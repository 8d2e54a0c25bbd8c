// The jukebox itself. Its lights take the color of whoever is to move, and at last of the winner.
import ../rules/game { Game, Move }
import ../state/play
import ../state/stage { Scene }
import ./board { Board }
import ./tray { Tray }
import ./weather { Weather }
import ./words { advice, journey, signed, title }

pub view Cabinet(scene: Scene) {
  live lit_for = scene.game.winner() else scene.game.mover()

  <section
    id="jukebox"
    class="cabinet {@lit_for.name}"
    class.what-if={scene.phase is :what_if(_, _)}
    aria-label="Jukebox"
  >
    <div class="glass">
      <div class="marquee">
        <p class="billing">{play.selection.title()}</p>
        <div role="status">
          <h2>{headline(scene)}</h2>
          <p id="detail" class="detail">{detail(scene)}</p>
        </div>
      </div>
      <Board scene={scene}/>
      if stage.is_medley_playing { <Weather winner={@lit_for}/> }
      <Tray scene={scene}/>
    </div>
  </section>
}

// A hint's words are over the board, and come before it where both can't be seen at once.
pub fn scroll_to_hint() {
  Window.scroll_into_view("board")
  Window.scroll_into_view("detail")
}

fn headline(scene: Scene) -> Text {
  mover = scene.game.mover().title
  match scene.phase {
    :what_if(place, count) => "What if… ending {place + 1} of {count}"
    :won(winner) => "{winner.title} wins"
    :cutting | :picking if not scene.is_persons_turn => "{mover} is choosing…"
    :cutting => "{mover}, cut one arrow"
    :picking => "{mover}, pick a record"
  }
}

fn detail(scene: Scene) -> Text {
  game = scene.game
  match scene.phase {
    :what_if(_, _) => "{journey(game)}: {signed(game.total())}"
    :won(winner) => "The loop adds up to {signed(game.total())}, so the medley is {winner.ending}."
    :cutting | :picking if scene.advice is some(moves) => hint(game, moves)
    :cutting if not scene.is_persons_turn => "{game.mover().title} may cut an arrow too."
    :cutting => {
      goal = if game.mover() == :sunny { "more than 0" } else { "0 or less" }
      "Press a bright arrow. You want a loop that adds up to {goal}."
    }
    :picking => "Now playing: {title(game, game.current())}"
  }
}

fn hint(game: Game, moves: [Move]) -> Text {
  if moves.is_empty() {
    return "Nothing wins from here unless {game.mover().rival().title} slips."
  }

  "To win, {advice(game, moves)}."
}
