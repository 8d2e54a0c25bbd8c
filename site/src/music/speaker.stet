// All of the page's sound goes through this port, so a test can hear what was played.
import browser
import ./score { Bar }
import ./synth { Synth }

pub port Speaker {
  // Plays a bar as soon as the one before it has ended.
  queue(bar: Bar)

  // Fades out whatever is playing or queued.
  hush()
}

// Starting a little late leaves time for the next bar to arrive before it's due.
const lead_seconds = 0.08

// A browser can stop the audio clock. Bars are dropped then, or they'd pile up without end.
const longest_queue_seconds = 1.0

data Rig { context: AudioContext, synth: Synth, channel: GainNode, busy_until: F64 = 0.0 }

// A browser allows sound only after a click or a key press, so the rig is made for the first bar.
var rig: Rig? = none

pub data WebSpeaker {}

pub WebSpeaker is Speaker {
  fn queue(self, bar: Bar) {
    if speaker.rig is none and window.supports("AudioContext") { speaker.rig = Rig() }
    if edit speaker.rig is some(ready) { ready.queue(bar) }
  }

  fn hush(self) {
    if edit speaker.rig is some(ready) { ready.hush() }
  }
}

fn Rig.new() -> Rig {
  context = AudioContext()
  synth = Synth(context)
  Rig { context, channel: synth.open_channel(), synth }
}

fn Rig.queue(edit self, bar: Bar) {
  if @context.state != :running { wake(@context) }
  now = @context.current_time
  if @busy_until > now + longest_queue_seconds { return }
  start = if @busy_until > now { @busy_until } else { now + lead_seconds }
  for note in bar.notes { @synth.play(note, start, @channel) }
  @busy_until = start + F64(bar.length.ms()) / 1000.0
}

fn Rig.hush(edit self) {
  @channel.gain.set_target_at_time(0, @context.current_time, 0.04)
  @channel = @synth.open_channel()
  @busy_until = 0.0
}

// If the browser refuses, the game goes on in silence and the next bar tries again.
action wake(context: AudioContext) {
  restart if running

  await context.resume() catch _ {}
}
