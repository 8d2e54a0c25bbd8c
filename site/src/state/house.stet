// The page's own turn, in a game that isn't with a friend.
import random
import ../rules/opponent
import ./memory
import ./play
import ./seats
import ./stage
import ./turns

const least_thinking_time = 1800ms
const pause_after_phrase = 100ms

task answer {
  run while not play.is_persons_turn and not play.game.is_over()
  restart on play.history

  await sleep(thinking_time())
  strength = seats.strength else panic("the page never moves for a friend")
  var rng = random.new(Random.below(Int.max_value()))
  turns.advance(opponent.choose(play.game, strength, edit rng, earlier: memory.earlier_replies()))
}

// The opponent hears a record out before it picks the next one.
fn thinking_time() -> Duration {
  if play.game.is_cutting() { return least_thinking_time }
  max(least_thinking_time, stage.phrase_of(play.game.current()).length + pause_after_phrase)
}
