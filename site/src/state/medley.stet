// Plays the loop of the finished game that's on the stage, on and on.
import ../music/score
import ./sound
import ./stage

var bar_number: Size = 0

// The record whose song the medley has reached.
pub live record: Int? = if stage.is_medley_playing {
  records = stage.scene.game.final_loop()
  records[@bar_number % records.size]
} else {
  none
}

// A game and a what-if each have their own medley, even if they're the same game.
live piece = (stage.scene.game, stage.scene.phase)

// This is apart from `play_on`, since a medley that was paused goes on from the bar that it was in.
task cue_from_the_top {
  restart on @piece

  @bar_number = 0
}

task play_on {
  run while stage.is_medley_playing
  restart on @piece

  game = stage.scene.game
  winner = game.winner() else panic("a medley follows a finished game")
  moods = game.final_loop().map(id => game.jukebox.records[id].mood)
  sound.hush()

  // Each bar is timed from the start, so that timers that run late don't add up to a gap.
  var due = Clock.monotonic()
  loop {
    bar = score.medley_bar(moods, winner, @bar_number)
    sound.queue(bar)

    // After the device has slept, go on from now rather than rush through the missed bars.
    if Clock.monotonic() - due > 500ms { due = Clock.monotonic() }
    due += bar.length
    await sleep(due - Clock.monotonic())
    @bar_number += 1
  }
}
