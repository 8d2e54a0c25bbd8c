// Plays bars, unless the person has turned the sound off.
import storage
import ../music/score { Bar }
import ../music/speaker { Speaker }

live muted_slot = storage.slot("muted", false, on.outside_change: hush())

pub live is_muted = @muted_slot.value

pub fn toggle() {
  @muted_slot.set(not @is_muted)
  hush()
}

pub fn hush() { Speaker.hush() }

pub fn queue(bar: Bar) {
  if not @is_muted { Speaker.queue(bar) }
}

pub fn play_now(bar: Bar) {
  hush()
  queue(bar)
}
