// The jukebox's buttons, which offer whatever can be done now.
import icons { Icon }
import ../rules/game { Game }
import ../rules/jukebox { Arrow }
import ../state/medley
import ../state/play
import ./words { signed, title, tone }

pub view Tray() {
  <div class="tray" tabindex="-1">
    game = play.game
    if game.is_over() {
      <button on.click={medley.toggle()}>
        if medley.is_playing {
          <Icon name={icons.pause}/>"Pause medley"
        } else {
          <Icon name={icons.play}/>"Play medley"
        }
      </button>
      <button class="primary" on.click={play.start_over()}>"Play again"</button>
    } else if game.is_cutting() {
      <button disabled={not play.is_persons_turn} on.click={play.make(:pass)}>"Cut nothing"</button>
    } else {
      for arrow in game.jukebox.arrows_from(game.current()) key (arrow.from, arrow.to) {
        <TitleStrip game={game} arrow={arrow}/>
      }
    }
  </div>
}

view TitleStrip(game: Game, arrow: Arrow) {
  live record = game.jukebox.records[arrow.to]
  live next = game.after(:follow(arrow))

  <button
    class="plain strip {tone(@record.mood)}"
    disabled={not play.is_persons_turn}
    on.click={play.make(:follow(arrow))}
  >
    <strong>"{title(game, arrow.to)} {signed(@record.mood)}"</strong>
    <small>
      if @next.is_over() {
        "Ends it: the loop is {signed(@next.total())}"
      } else {
        "{@record.picker.title} picks next"
      }
    </small>
  </button>
}
