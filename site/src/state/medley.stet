// Once a game is over, its loop plays on and on.
import ../music/score
import ./play
import ./sound

var is_paused = false
var bar_number: Size = 0

pub live is_playing = play.game.is_over() and not @is_paused

// The record whose song the medley has reached.
pub live record: Int? = if @is_playing {
  records = play.game.final_loop()
  records[@bar_number % records.size]
} else {
  none
}

task cue_from_the_top {
  restart on play.history

  @is_paused = false
  @bar_number = 0
}

task play_on {
  run while @is_playing

  winner = play.game.winner() else panic("a medley follows a finished game")
  moods = play.game.final_loop().map(id => play.game.jukebox.records[id].mood)
  sound.hush()

  // Each bar is timed from the start, so that timers that run late don't add up to a gap.
  var due = Clock.monotonic()
  loop {
    bar = score.medley_bar(moods, winner, @bar_number)
    sound.queue(bar)

    // After the device has slept, go on from now rather than rush through the missed bars.
    if Clock.monotonic() - due > 500ms { due = Clock.monotonic() }
    due += bar.length
    await sleep(due - Clock.monotonic())
    @bar_number += 1
  }
}

pub fn toggle() {
  @is_paused = not @is_paused
  sound.hush()
}
