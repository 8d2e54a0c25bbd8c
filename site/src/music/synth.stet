// Turns notes into sound, with nothing but oscillators, noise and filters.
import browser
import random
import ./score { Note, Voice }

// An overtone is a second oscillator, at some multiple of the note's frequency.
type Source = tone(OscillatorType, overtone: F64) | noise | thump

// The sound swells to its level over `attack` seconds, and then loses two thirds every `decay`.
// `brightness` is where its filter is set, as a multiple of the note's frequency.
data Patch {
  source: Source,
  level: F64,
  attack: F64 = 0.005,
  decay: F64,
  brightness: F64 = 4.0,
  vibrato_cents: F64 = 0.0,
}

table patch_for(voice: Voice) -> Patch {
  :chime   => Patch { source: :tone(:square, 2.0), level: 0.16, decay: 0.25 }
  :croon   => Patch { source: :tone(:triangle, 2.0), level: 0.2, attack: 0.07, decay: 1.8, vibrato_cents: 16.0 }
  :piano   => Patch { source: :tone(:triangle, 3.0), level: 0.09, decay: 0.3 }
  :strings => Patch { source: :tone(:sawtooth, 1.006), level: 0.035, attack: 0.5, decay: 5.0 }
  :bass    => Patch { source: :tone(:triangle, 2.0), level: 0.24, decay: 0.9 }
  :kick    => Patch { source: :thump, level: 0.35, decay: 0.07 }
  :snare   => Patch { source: :noise, level: 0.5, decay: 0.05, brightness: 1.0 }
  :hi_hat  => Patch { source: :noise, level: 0.16, decay: 0.025, brightness: 1.2 }
}

const release_seconds = 0.4
const fade_seconds = 0.28
const overtone_level = 0.3

// A browser's fade only ever nears its target, by about two thirds in each time constant. After
// seven, less than a thousandth is left, so the source can then stop without a click.
fn time_constant(seconds_to_silence: F64) -> F64 { seconds_to_silence / 7.0 }

pub type Synth { context: BaseAudioContext, noise: AudioBuffer, mix: GainNode }

// The mix is heard both directly and through a room's echo, and a compressor tames its peaks.
pub fn Synth.new(context: BaseAudioContext) -> Synth {
  noise = fading_noise(context, 1.6)
  mix = GainNode(context, gain: 0.6)
  compressor = DynamicsCompressorNode(context)
  chain([mix, compressor, context.destination])
  chain([mix, ConvolverNode(context, buffer: noise), GainNode(context, gain: 0.35), compressor])
  Synth { context, noise, mix }
}

// Notes are played into a channel, so that they can all be faded out together.
pub type Channel { volume: GainNode, bookings: List<Booking> = [] }

// Whether it's heard or not, a source is work for the browser from when it's made until it stops.
data Booking { source: AudioScheduledSourceNode, start: F64, stop: F64 }

pub fn Synth.open_channel(self) -> Channel {
  volume = GainNode(@context)
  chain([volume, @mix])
  Channel { volume }
}

pub fn Channel.is_unused(self) -> Bool { @bookings.is_empty() }

// Notes that have begun fade out and then stop, and the rest never begin.
pub fn Channel.close(self, now: F64) {
  @volume.gain.set_target_at_time(0, now, time_constant(fade_seconds))
  for booking in @bookings {
    stop = if booking.start > now { now } else { now + fade_seconds }
    booking.source.stop(min(stop, booking.stop))
  }
}

pub fn Synth.play(self, note: Note, bar_start: F64, edit channel: Channel) {
  patch = patch_for(note.voice)
  start = bar_start + note.start
  end = start + max(note.length, patch.attack)
  frequency = 440.0 * 2.0.pow(F64(note.pitch - 69) / 12.0)

  filter = BiquadFilterNode(@context, frequency: frequency * patch.brightness)
  if patch.source is :noise { filter.type = :bandpass }
  chain([filter, @envelope(patch, start, end), channel.volume])

  // A medley plays into one channel for as long as it's left on.
  now = @context.current_time
  channel.bookings.retain(booking => booking.stop > now)
  for source in @sources(patch, frequency, start, filter) {
    booking = Booking { source, start, stop: end + release_seconds }
    source.start(booking.start)
    source.stop(booking.stop)
    channel.bookings.push(booking)
  }
}

fn Synth.envelope(self, patch: Patch, start: F64, end: F64) -> GainNode {
  volume = GainNode(@context, gain: 0)
  volume.gain.set_value_at_time(0, start)
  volume.gain.linear_ramp_to_value_at_time(patch.level, start + patch.attack)
  volume.gain.set_target_at_time(0, start + patch.attack, patch.decay)
  volume.gain.set_target_at_time(0, end, min(patch.decay, time_constant(release_seconds)))
  volume
}

// Connects a note's sources to the output, and returns them to be started.
fn Synth.sources(
  self,
  patch: Patch,
  frequency: F64,
  start: F64,
  output: AudioNode,
) -> List<AudioScheduledSourceNode> {
  match patch.source {
    :noise => {
      hiss = AudioBufferSourceNode(@context, buffer: @noise)
      chain([hiss, output])
      [hiss]
    }
    :thump => {
      drum = OscillatorNode(@context, frequency: frequency * 2.5)
      drum.frequency.set_target_at_time(frequency, start, 0.02)
      chain([drum, output])
      [drum]
    }
    :tone(wave, multiple) => {
      tone = OscillatorNode(@context, frequency: frequency, type: wave)
      overtone = OscillatorNode(@context, frequency: frequency * multiple)
      vibrato = OscillatorNode(@context, frequency: 5.2)
      chain([tone, output])
      chain([overtone, GainNode(@context, gain: overtone_level), output])
      depth = GainNode(@context, gain: patch.vibrato_cents)
      vibrato.connect(depth)
      depth.connect(tone.detune)
      depth.connect(overtone.detune)
      [tone, overtone, vibrato]
    }
  }
}

fn chain(nodes: [AudioNode]) {
  for i in 1..nodes.size { nodes[i - 1].connect(nodes[i]) }
}

// This serves as the drums' rattle and as the room's echo.
fn fading_noise(context: BaseAudioContext, seconds: F64) -> AudioBuffer {
  length = (context.sample_rate * seconds).round().to_int() else panic("a sample rate is finite")
  var rng = random.new(45)
  samples = List.filled_by(
    length,
    i => F32((2.0 * rng.float() - 1.0) * (1.0 - F64(i) / F64(length)).pow(3.0)),
  )
  buffer = AudioBuffer(length: length, sample_rate: context.sample_rate)
  buffer.copy_to_channel(Float32Array(samples), 0)
  buffer
}
