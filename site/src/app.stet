import icons { Icon }
import widgets/toasts
import widgets/tooltips
import ./music/speaker { Speaker, WebSpeaker }
import ./state/sound
import ./views/booth { Booth }
import ./views/cabinet { Cabinet }
import ./views/controls { Controls }

with Speaker = WebSpeaker {}

view Page() {
  <div class="room dark">
    <header>
      <hgroup>
        <h1>"The Last Song Loop"</h1>
        <p>"Steer the jukebox until a record repeats. That loop plays all night."</p>
      </hgroup>
      <nav>
        <SoundButton/>
      </nav>
    </header>
    <main>
      <Cabinet/>
      <aside>
        <Controls/>
        <Booth/>
      </aside>
    </main>
    <toasts.ToastList/>
    <tooltips.Tooltips/>
  </div>
}

view SoundButton() {
  live label = if sound.is_muted { "Turn sound on" } else { "Turn sound off" }

  <button class="ghost icon" aria-label={@label} data-tip={@label} on.click={sound.toggle()}>
    <Icon name={if sound.is_muted { icons.volume_x } else { icons.volume_2 }}/>
  </button>
}
