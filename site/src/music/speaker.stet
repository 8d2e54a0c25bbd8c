// All of the page's sound goes through this port, so a test can hear what was played.
import browser
import ./score { Bar }
import ./synth { Channel, Synth }

pub port Speaker {
  // Plays a bar as soon as the one before it has ended.
  queue(bar: Bar)

  // Fades out whatever is playing or queued.
  hush()
}

// Starting a little late leaves time for the next bar to arrive before it's due.
const lead_seconds = 0.08

// A browser can stop the audio clock. Bars are dropped then, or they'd pile up without end.
const longest_queue_seconds = 1.0

// A bar is costly to set up, and a held key can ask for dozens a second. So one that comes sooner
// than this after the last waits that long, in case it's hushed too.
const settling_time = 150ms

data Rig { context: AudioContext, synth: Synth, channel: Channel, busy_until: F64 = 0.0 }

// A browser allows sound only after a click or a key press, so the rig is made for the first bar.
var rig: Rig? = none
var last_asked: MonotonicTime? = none

pub data WebSpeaker {}

pub WebSpeaker is Speaker {
  fn queue(self, bar: Bar) { play_once_settled(bar) }

  fn hush(self) {
    play_once_settled.stop()
    if edit speaker.rig is some(ready) { ready.hush() }
  }
}

action play_once_settled(bar: Bar) {
  queue if running

  now = Clock.monotonic()
  is_hurried = @last_asked is some(then) and now - then < settling_time
  @last_asked = now
  if is_hurried { await sleep(settling_time) }
  if @rig is none and window.supports("AudioContext") { @rig = Rig() }
  if edit @rig is some(ready) { ready.queue(bar) }
}

fn Rig.new() -> Rig {
  context = AudioContext()
  synth = Synth(context)
  Rig { context, channel: synth.open_channel(), synth }
}

fn Rig.queue(edit self, bar: Bar) {
  if @context.state != :running { wake(@context) }
  now = @context.current_time
  if @busy_until > now + longest_queue_seconds { return }
  start = if @busy_until > now { @busy_until } else { now + lead_seconds }
  for note in bar.notes { @synth.play(note, start, edit @channel) }
  @busy_until = start + F64(bar.length.ms()) / 1000.0
}

fn Rig.hush(edit self) {
  if @channel.is_unused() { return }
  @channel.close(@context.current_time)
  @channel = @synth.open_channel()
  @busy_until = 0.0
}

// If the browser refuses, the game goes on in silence and the next bar tries again.
action wake(context: AudioContext) {
  restart if running

  await context.resume() catch _ {}
}
