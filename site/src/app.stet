import icons { Icon }
import widgets/toasts
import widgets/tooltips
import ./music/speaker { Speaker, WebSpeaker }
import ./state/play
import ./state/sound
import ./views/booth { Booth }
import ./views/cabinet { Cabinet }
import ./views/controls { Controls }
import ./views/night_picker { NightPicker }
import ./views/story { Story }
import ./views/verdict { Verdict }

with Speaker = WebSpeaker {}

var is_picking_night = false

view Page() {
  <div class="room dark">
    <header>
      <hgroup>
        <h1>"The Last Song Loop"</h1>
        <p>"Steer the jukebox until a record repeats. That loop plays all night."</p>
      </hgroup>
      <nav>
        <button class="ghost" aria-label="Set list" on.click={@is_picking_night = true}>
          <Icon name={icons.list_music}/><span class="wide-only">"Set list"</span>
        </button>
        <button class="ghost" aria-label="Shuffle" on.click={play.select_at_random()}>
          <Icon name={icons.shuffle}/><span class="wide-only">"Shuffle"</span>
        </button>
        <SoundButton/>
      </nav>
    </header>
    <main>
      <Cabinet/>
      <aside>
        <Controls/>
        if play.review is some(review) { <Verdict history={play.history} review={review}/> }
        <Booth/>
        if not play.history.moves.is_empty() {
          <Story history={play.history} review={play.review}/>
        }
      </aside>
    </main>
    if @is_picking_night { <NightPicker on.close={@is_picking_night = false}/> }
    <toasts.ToastList/>
    <tooltips.Tooltips/>
  </div>
}

view SoundButton() {
  live label = if sound.is_muted { "Turn sound on" } else { "Turn sound off" }

  <button class="ghost icon" aria-label={@label} data-tip={@label} on.click={sound.toggle()}>
    <Icon name={if sound.is_muted { icons.volume_x } else { icons.volume_2 }}/>
  </button>
}
