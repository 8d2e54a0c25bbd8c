// What the jukebox plays during a game.
import ../music/score { Bar }
import ../rules/game { Move }
import ./play
import ./sound

pub fn phrase_of(id: Int) -> Bar { score.phrase(play.game.jukebox.records[id].mood) }

pub fn listen_to(id: Int) { sound.play_now(phrase_of(id)) }

// A move is heard as the record that it brings up, or else as a snip. The last starts the medley.
pub fn sound_out(move: Move) {
  if not play.game.is_cutting() and not play.game.is_over() {
    listen_to(play.game.current())
  } else if move is :cut(_) {
    sound.play_now(score.snip())
  }
}
