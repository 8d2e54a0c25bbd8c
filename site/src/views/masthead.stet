// The sign over the jukebox, and the buttons that aren't about the game in hand.
import icons { Icon }
import ../state/commands
import ../state/sound
import ./help { HelpDialog }
import ./night_picker { NightPicker }

type Overlay = closed | set_list | help

pub view Masthead() {
  var overlay = Overlay.closed

  <header>
    <hgroup>
      <h1>"The Last Song Loop"</h1>
      <p>"Steer the jukebox until a record repeats. That loop plays all night."</p>
    </hgroup>
    <div class="buttons">
      <button class="ghost" aria-label="Set list" on.click={@overlay = :set_list}>
        <Icon name={icons.list_music}/><span class="wide-only">"Set list"</span>
      </button>
      <button class="ghost" aria-label="Shuffle" on.click={commands.run(:shuffle)}>
        <Icon name={icons.shuffle}/><span class="wide-only">"Shuffle"</span>
      </button>
      <button class="ghost" aria-label="Help" data-tip="Help" on.click={@overlay = :help}>
        <Icon name={icons.circle_question_mark}/>
      </button>
      <SoundButton/>
    </div>
  </header>
  match @overlay {
    :set_list => <NightPicker on.close={@overlay = :closed}/>
    :help => <HelpDialog on.close={@overlay = :closed}/>
    :closed => {}
  }
}

view SoundButton() {
  live label = if sound.is_muted { "Turn sound on" } else { "Turn sound off" }

  <button class="ghost icon" aria-label={@label} data-tip={@label} on.click={sound.toggle()}>
    <Icon name={if sound.is_muted { icons.volume_x } else { icons.volume_2 }}/>
  </button>
}
