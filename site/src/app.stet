import icons { Icon }
import widgets/toasts
import widgets/tooltips
import ./music/speaker { Speaker, WebSpeaker }
import ./state/play
import ./state/sound
import ./views/booth { Booth }
import ./views/cabinet { Cabinet }
import ./views/controls { Controls }
import ./views/story { Story }
import ./views/verdict { Verdict }

with Speaker = WebSpeaker {}

view Page() {
  <div class="room dark">
    <header>
      <hgroup>
        <h1>"The Last Song Loop"</h1>
        <p>"Steer the jukebox until a record repeats. That loop plays all night."</p>
      </hgroup>
      <nav>
        <SoundButton/>
      </nav>
    </header>
    <main>
      <Cabinet/>
      <aside>
        <Controls/>
        if play.review is some(review) { <Verdict history={play.history} review={review}/> }
        <Booth/>
        if not play.history.moves.is_empty() {
          <Story history={play.history} review={play.review}/>
        }
      </aside>
    </main>
    <toasts.ToastList/>
    <tooltips.Tooltips/>
  </div>
}

view SoundButton() {
  live label = if sound.is_muted { "Turn sound on" } else { "Turn sound off" }

  <button class="ghost icon" aria-label={@label} data-tip={@label} on.click={sound.toggle()}>
    <Icon name={if sound.is_muted { icons.volume_x } else { icons.volume_2 }}/>
  </button>
}
