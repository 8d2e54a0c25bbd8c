fn pitches(bar: Bar, voice: Voice) -> List<Int> {
  bar.notes.filter(note => note.voice == voice).map(note => note.pitch)
}

test "every mood has a song of its own, one bar long" {
  songs = List.filled_by(19, i => song(i - 9))
  expect Set.of(songs.map(it => it.title)).size == 19
  expect Set.of(songs.map(it => it.tune)).size == 19
  expect songs.all(it => it.tune.size == half_beats)
}

test "a happy record plays in the major, and a sad one more slowly in the minor" {
  expect pitches(phrase(7), :chime) == [72, 76, 79, 84, 86, 84]
  expect pitches(phrase(-8), :croon) == [76, 72, 71, 69]
  expect phrase(-8).length > phrase(7).length
}

test "a dash holds a note, and a dot rests" {
  notes = a_minor.notes(Part { voice: :bass, line: "1--.5" }, 0, 0.5)
  expect notes.map(note => (note.start, note.length)) == [(0.0, 1.5), (2.0, 0.5)]
}

test "a medley plays even the other side's songs in the winner's mood" {
  expect pitches(medley_bar([-8, 9], :sunny, 0), :chime) == [79, 76, 74, 72]
  expect pitches(medley_bar([7, -9], :misty, 0), :croon) == [69, 72, 76, 81, 83, 81]
}

test "a medley goes on to the next song over the next chord, and then comes round" {
  expect pitches(medley_bar([7, -8], :sunny, 1), :chime) == [72, 69, 67, 65]
  expect medley_bar([7, -8], :sunny, 8) == medley_bar([7, -8], :sunny, 0)
}

test "every note starts within its bar, at a pitch that can be heard" (
  mood: Mood,
  winner: Patron,
  number: Size,
) {
  for bar in [phrase(mood), medley_bar([mood], winner, number), snip()] {
    expect bar.notes.all(note => 0.0 <= note.start * 1000.0 < F64(bar.length.ms()))
    expect bar.notes.all(note => 24 <= note.pitch <= 127)
  }
}
