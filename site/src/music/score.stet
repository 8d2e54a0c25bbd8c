// Arranges the songs into notes. Nothing here makes a sound.
import ../rules/jukebox { Mood, Patron }
import ./songs { song }

pub type Voice = chime | croon | piano | strings | bass | kick | snare | hi_hat

// The pitch is a MIDI number, in which middle C is 60. Times are in seconds from the bar's start.
pub data Note { voice: Voice, pitch: Int, start: F64, length: F64 }
pub data Bar { notes: List<Note>, length: Duration }

// One player's line, written as a song's tune is, and moved by some octaves.
data Part { voice: Voice, line: Text, octave: Int = 0 }

data Style {
  home_pitch: Int,
  scale: List<Int>,
  // The root of each bar's chord, in steps of the scale from home.
  chords: List<Int>,
  // How late every second half beat comes, as a share of its length.
  swing: F64,
  lead: Voice,
  backing: List<Part>,
  drums: List<Part>,
}

const half_beats = 8

const c_major = Style {
  home_pitch: 72,
  scale: [0, 2, 4, 5, 7, 9, 11],
  chords: [0, -4, -3, 0, -2, -4, 0, -3],
  swing: 0.25,
  lead: :chime,
  backing: [
    Part { voice: :bass, line: "1-3-5-6-", octave: -2 },
    Part { voice: :piano, line: ".1.1.1.1", octave: -1 },
    Part { voice: :piano, line: ".3.3.3.3", octave: -1 },
    Part { voice: :piano, line: ".5.5.5.5", octave: -1 },
  ],
  drums: [
    Part { voice: :kick, line: "1...1..1", octave: -3 },
    Part { voice: :snare, line: "..1...1.", octave: 2 },
    Part { voice: :hi_hat, line: "11111111", octave: 4 },
  ],
}

const a_minor = Style {
  home_pitch: 69,
  scale: [0, 2, 3, 5, 7, 8, 10],
  chords: [0, -4, -3, 0, -2, -4, 0, -3],
  swing: 0.0,
  lead: :croon,
  backing: [
    Part { voice: :bass, line: "1-----5-", octave: -2 },
    Part { voice: :piano, line: "13585353", octave: -1 },
    Part { voice: :strings, line: "3-------", octave: -1 },
    Part { voice: :strings, line: "5-------", octave: -1 },
  ],
  drums: [
    Part { voice: :kick, line: "1..1....", octave: -3 },
    Part { voice: :hi_hat, line: "..1...1.", octave: 4 },
  ],
}

// What a record plays by itself. The happier it is, the faster it goes.
pub fn phrase(mood: Mood) -> Bar {
  style = if mood > 0 { c_major } else { a_minor }
  style.arrange([style.melody(mood)] + style.backing, 0, 132 + 3 * mood)
}

// A bar of the endless medley. The loop's songs take turns, and all take on the winner's mood.
pub fn medley_bar(moods: [Mood], winner: Patron, number: Size) -> Bar {
  require not moods.is_empty()

  (style, tempo) = if winner == :sunny { (c_major, 150) } else { (a_minor, 80) }
  parts = [style.melody(moods[number % moods.size])] + style.backing + style.drums
  style.arrange(parts, style.chords[number % style.chords.size], tempo)
}

// The sound of scissors.
pub fn snip() -> Bar {
  blades = [
    Part { voice: :hi_hat, line: "1", octave: 3 },
    Part { voice: :snare, line: ".1", octave: 3 },
  ]
  a_minor.arrange(blades, 0, 300)
}

fn Style.melody(self, mood: Mood) -> Part { Part { voice: @lead, line: song(mood).tune } }

fn Style.arrange(self, parts: [Part], chord: Int, beats_a_minute: Int) -> Bar {
  half_beat = 30.0 / F64(beats_a_minute)
  Bar {
    notes: parts.flat_map(part => @notes(part, chord, half_beat)),
    length: 30s * half_beats / beats_a_minute,
  }
}

fn Style.notes(self, part: Part, chord: Int, half_beat: F64) -> List<Note> {
  var notes = List<Note>()
  for at, sign in part.line.bytes {
    if sign == '-' { notes[notes.size - 1].length += half_beat }
    degree = sign.to_digit(10) else continue
    notes.push(Note {
      voice: part.voice,
      pitch: @pitch(chord + Int(degree) - 1) + 12 * part.octave,
      start: (F64(at) + F64(at % 2) * @swing) * half_beat,
      length: half_beat,
    })
  }

  notes
}

fn Style.pitch(self, steps: Int) -> Int {
  @home_pitch + 12 * steps.floor_div(@scale.size) + @scale[steps.floor_mod(@scale.size)]
}
