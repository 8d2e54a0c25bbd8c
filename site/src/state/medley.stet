// Once a game is over, its loop plays on and on. So does the loop of a plan's chosen ending.
import ../music/score
import ./play
import ./sound
import ./what_if

// A plan has its own pause, so that the game's medley comes back as it was left.
var is_game_paused = false
var is_plan_paused = false
var bar_number: Size = 0

pub live is_playing = if what_if.is_open {
  not @is_plan_paused
} else {
  play.game.is_over() and not @is_game_paused
}

// The record whose song the medley has reached.
pub live record: Int? = if @is_playing {
  records = play.shown_game.final_loop()
  records[@bar_number % records.size]
} else {
  none
}

task unpause_new_game {
  restart on play.history

  @is_game_paused = false
}

task unpause_new_plan {
  restart on what_if.plan

  @is_plan_paused = false
}

task cue_from_the_top {
  restart on play.history, what_if.ending

  @bar_number = 0
}

task play_on {
  run while @is_playing
  restart on what_if.ending

  game = play.shown_game
  winner = game.winner() else panic("a medley follows a finished game")
  moods = game.final_loop().map(id => game.jukebox.records[id].mood)
  sound.hush()

  // Each bar is timed from the start, so that timers that run late don't add up to a gap.
  var due = Clock.monotonic()
  loop {
    bar = score.medley_bar(moods, winner, @bar_number)
    sound.queue(bar)

    // After the device has slept, go on from now rather than rush through the missed bars.
    if Clock.monotonic() - due > 500ms { due = Clock.monotonic() }
    due += bar.length
    await sleep(due - Clock.monotonic())
    @bar_number += 1
  }
}

pub fn toggle() {
  if what_if.is_open {
    @is_plan_paused = not @is_plan_paused
  } else {
    @is_game_paused = not @is_game_paused
  }

  sound.hush()
}
