// The jukebox's buttons, which offer whatever can be done now.
import icons { Icon }
import ../rules/game { Game }
import ../rules/jukebox { Arrow }
import ../state/commands
import ../state/medley
import ../state/play
import ../state/prize
import ../state/seats
import ../state/tried
import ../state/turns
import ../state/what_if
import ./mark { CaptionedMark, worth }
import ./press { Press }
import ./trophy { Trophy }
import ./words { signed, title, tone }

pub view Tray() {
  <div class="tray" tabindex="-1">
    game = play.game
    if what_if.is_open {
      <Stepper/>
    } else if game.is_over() {
      <Encore/>
    } else if game.is_cutting() {
      note = tried.note_on(:pass)
      <TrayButton
        aria-label={note.map(it => "Cut nothing, tried: {worth(it)}")}
        disabled={not play.is_persons_turn}
        on.press={turns.make(:pass)}
      >
        "Cut nothing"
        if note is some(it) { <CaptionedMark note={it}/> }
      </TrayButton>
    } else {
      for arrow in game.jukebox.arrows_from(game.current()) key (arrow.from, arrow.to) {
        <TitleStrip game={game} arrow={arrow}/>
      }
    }
  </div>
}

// These buttons replace each other, so the second half of a double click would press a new one.
view TrayButton(children: view(), on.press: Press, ...button) {
  <button ... on.click={if Press.of(event) != :later_click { on.press(Press.of(event)) }}>
    children()
  </button>
}

view TitleStrip(game: Game, arrow: Arrow) {
  live record = game.jukebox.records[arrow.to]
  live next = game.after(:follow(arrow))

  <TrayButton
    class="plain strip {tone(@record.mood)}"
    disabled={not play.is_persons_turn}
    on.press={turns.make(:follow(arrow))}
  >
    <strong>"{title(game, arrow.to)} {signed(@record.mood)}"</strong>
    <small>
      if @next.is_over() {
        "Ends it: the loop is {signed(@next.total())}"
      } else {
        "{@record.picker.title} picks next"
      }
    </small>
  </TrayButton>
}

view Stepper() {
  // Moving the focus would scroll a phone away from the board, so that's only done for a key.
  fn go_back(press: Press) {
    if press == :by_key {
      what_if.close_and_refocus()
    } else {
      what_if.close()
      Window.scroll_into_view("jukebox")
    }
  }

  <div
    id="stepper"
    class="stepper"
    role="group"
    aria-label="Step through the endings"
    tabindex="-1"
  >
    <Step label="Previous ending" places={-1}/>
    <Step label="Next ending" places={1}/>
    <PauseButton/>
    <TrayButton class="primary" on.press={go_back(value)}>"Back to my game"</TrayButton>
  </div>
}

// This stays where it is, so each click of a double click takes a step.
view Step(label: Str, places: Int) {
  <button
    class="icon"
    aria-label={label}
    disabled={what_if.endings.size == 1}
    on.click={what_if.step(places)}
  >
    <Icon name={if places < 0 { icons.chevron_left } else { icons.chevron_right }}/>
  </button>
}

view PauseButton() {
  <TrayButton on.press={medley.toggle()}>
    <Icon name={if medley.is_playing { icons.pause } else { icons.play }}/>
    <span class="caption">
      if medley.is_playing { "Pause medley" } else { "Play medley" }
    </span>
  </TrayButton>
}

view Encore() {
  live can_move_on = not seats.is_against_page or play.game.winner() == seats.side

  if prize.earned() is some(award) {
    <p class="award"><Trophy metal={award.metal}/>"A {award.metal.name} record!"</p>
  }
  <PauseButton/>
  if not @can_move_on {
    <TrayButton class="primary" on.press={commands.run(:start_over)}>"Try again"</TrayButton>
  } else if play.selection.next_night() is some(next) {
    <TrayButton class="primary" on.press={commands.run(:select(next))}>"Next night"</TrayButton>
  } else {
    <TrayButton class="primary" on.press={commands.run(:shuffle)}>"Deal a new jukebox"</TrayButton>
  }
}
