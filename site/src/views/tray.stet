// The jukebox's buttons, which offer whatever can be done now.
import icons { Icon }
import ../rules/jukebox { Arrow, Patron }
import ../state/commands
import ../state/play
import ../state/prize
import ../state/seats
import ../state/stage { Scene }
import ../state/turns
import ./mark { CaptionedMark, worth }
import ./press { Press }
import ./trophy { Trophy }
import ./words { signed, title, tone }

pub view Tray(scene: Scene) {
  <div class="tray" tabindex="-1">
    match scene.phase {
      :cutting => <PassButton scene={scene}/>
      :picking => {
        game = scene.game
        for arrow in game.jukebox.arrows_from(game.current()) key (arrow.from, arrow.to) {
          <TitleStrip scene={scene} arrow={arrow}/>
        }
      }
      :won(winner) => <Encore winner={winner}/>
      :what_if(_, count) => <Stepper count={count}/>
    }
  </div>
}

// These buttons replace each other, so the second half of a double click would press a new one.
view TrayButton(children: view(), on.press: Press, ...button) {
  <button ... on.click={if Press.of(event) != :later_click { on.press(Press.of(event)) }}>
    children()
  </button>
}

view PassButton(scene: Scene) {
  live note = scene.note_on(:pass)

  <TrayButton
    aria-label={@note.map(tried => "Cut nothing, tried: {worth(tried)}")}
    disabled={not scene.is_persons_turn}
    on.press={turns.make(:pass)}
  >
    "Cut nothing"
    if @note is some(tried) { <CaptionedMark note={tried}/> }
  </TrayButton>
}

view TitleStrip(scene: Scene, arrow: Arrow) {
  live record = scene.game.jukebox.records[arrow.to]
  live next = scene.game.after(:follow(arrow))

  <TrayButton
    class="plain strip {tone(@record.mood)}"
    disabled={not scene.is_persons_turn}
    on.press={turns.make(:follow(arrow))}
  >
    <strong>"{title(scene.game, arrow.to)} {signed(@record.mood)}"</strong>
    <small>
      if @next.is_over() {
        "Ends it: the loop is {signed(@next.total())}"
      } else {
        "{@record.picker.title} picks next"
      }
    </small>
  </TrayButton>
}

view Stepper(count: Int) {
  // Moving the focus would scroll a phone away from the board, so that's only done for a key.
  fn go_back(press: Press) {
    if press == :by_key {
      stage.close_plan_and_refocus()
    } else {
      stage.close_plan()
      Window.scroll_into_view("jukebox")
    }
  }

  <div
    id="stepper"
    class="stepper"
    role="group"
    aria-label="Step through the endings"
    tabindex="-1"
  >
    <Step label="Previous ending" places={-1} disabled={count == 1}/>
    <Step label="Next ending" places={1} disabled={count == 1}/>
    <PauseButton/>
    <TrayButton class="primary" on.press={go_back(value)}>"Back to my game"</TrayButton>
  </div>
}

// This stays where it is, so each click of a double click takes a step.
view Step(label: Str, places: Int, ...button) {
  <button ... class="icon" aria-label={label} on.click={stage.step(places)}>
    <Icon name={if places < 0 { icons.chevron_left } else { icons.chevron_right }}/>
  </button>
}

view PauseButton() {
  <TrayButton on.press={stage.toggle_pause()}>
    <Icon name={if stage.is_medley_playing { icons.pause } else { icons.play }}/>
    <span class="caption">
      if stage.is_medley_playing { "Pause medley" } else { "Play medley" }
    </span>
  </TrayButton>
}

view Encore(winner: Patron) {
  live can_move_on = not seats.is_against_page or winner == seats.side

  if prize.earned() is some(award) {
    <p class="award"><Trophy metal={award.metal}/>"A {award.metal.name} record!"</p>
  }
  <PauseButton/>
  if not @can_move_on {
    <TrayButton class="primary" on.press={commands.run(:start_over)}>"Try again"</TrayButton>
  } else if play.selection.next_night() is some(next) {
    <TrayButton class="primary" on.press={commands.run(:select(next))}>"Next night"</TrayButton>
  } else {
    <TrayButton class="primary" on.press={commands.run(:shuffle)}>"Deal a new jukebox"</TrayButton>
  }
}
