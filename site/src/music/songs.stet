// There's one song for each mood.
import ../rules/jukebox { Mood }

// A tune is a bar of eight half beats. A digit is a degree of the scale, a dash holds the note
// before it, and a dot is a rest. Degrees suit any key, so a medley can play a tune in either mood.
pub data Song { title: Text, tune: Text }

pub table song(mood: Mood) -> Song {
  -9 => Song { title: "You Left", tune: "8-6-321-" }
  -8 => Song { title: "Empty Chair", tune: "5--32-1-" }
  -7 => Song { title: "Last Train", tune: "875-43--" }
  -6 => Song { title: "No Reply", tune: "3-2.3-1-" }
  -5 => Song { title: "Old Letters", tune: "65-3-21-" }
  -4 => Song { title: "Cold Coffee", tune: "5-43-.1-" }
  -3 => Song { title: "Rain Again", tune: "5353423-" }
  -2 => Song { title: "Monday", tune: "3-331-2-" }
  -1 => Song { title: "Almost", tune: "135-43--" }
  0  => Song { title: "So-So", tune: "3-5-3-5." }
  1  => Song { title: "Maybe", tune: "1-3-.45-" }
  2  => Song { title: "Porch Light", tune: "3.213-5-" }
  3  => Song { title: "Lucky Dime", tune: "5.535.8-" }
  4  => Song { title: "Cherry Pie", tune: "1135-65-" }
  5  => Song { title: "Top Down", tune: "3-56.58-" }
  6  => Song { title: "Payday", tune: "55.58.8-" }
  7  => Song { title: "First Kiss", tune: "135-898-" }
  8  => Song { title: "Confetti", tune: "8535898." }
  9  => Song { title: "Hallelujah", tune: "8-565.88" }
}
