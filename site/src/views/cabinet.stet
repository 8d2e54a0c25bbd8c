// The jukebox itself. Its lights take the color of whoever is to move, and at last of the winner.
import ../rules/game { Game }
import ../state/play
import ./board { Board }
import ./tray { Tray }
import ./words { signed, title }

pub view Cabinet() {
  live lit_for = play.game.winner() else play.game.mover()

  <section class="cabinet {@lit_for.name}" aria-label="Jukebox">
    <div class="glass">
      <div class="marquee">
        <div role="status"><Prompt game={play.game}/></div>
      </div>
      <Board/>
      <Tray/>
    </div>
  </section>
}

view Prompt(game: Game) {
  mover = game.mover().title

  if game.winner() is some(winner) {
    <h2>"{winner.title} wins"</h2>
    <p>"The loop adds up to {signed(game.total())}, so the medley is {winner.ending}."</p>
  } else if game.is_cutting() {
    <h2>"{mover}, cut one arrow"</h2>
    <p>"Pick a bright one. Every record has to keep a way out."</p>
  } else {
    <h2>"{mover}, pick the next record"</h2>
    <p>"Now playing: {title(game, game.current())}"</p>
  }
}
