// How the game came out, and which choice made that ending unavoidable.
import icons { Icon }
import ../rules/game { Game }
import ../rules/history { History }
import ../rules/review { Review, plan_start }
import ../state/commands
import ../state/hints
import ../state/medley
import ./endings { ShowMeWhy }
import ./words { advice, average, deed, signed, title, tone }

pub view Verdict(history: History, review: Review) {
  <section class="verdict panel {review.winner.name}" aria-label="The ending">
    <h2>"A {review.winner.ending} ending"</h2>
    <LoopSum game={history.game()}/>
    <Blame history={history} review={review}/>
  </section>
}

view LoopSum(game: Game) {
  live lead_in = game.played.size - game.final_loop().size

  <ul class="sum" aria-label="The loop">
    for id in game.final_loop() {
      mood = game.jukebox.records[id].mood
      <li class={tone(mood)} class.lit={medley.record == id}>
        <strong>{signed(mood)}</strong><small>{title(game, id)}</small>
      </li>
    }
    <li class="total"><strong>"= {signed(game.total())}"</strong><small>"Total"</small></li>
  </ul>
  <p class="average muted">
    "The average mood is {average(game.total(), game.final_loop().size)}."
    if game.total() == 0 { " Zero is nothing to celebrate." }
    if @lead_in == 1 { " The record before the loop didn’t count." }
    if @lead_in > 1 { " The {@lead_in} records before the loop didn’t count." }
  </p>
}

view Blame(history: History, review: Review) {
  live turn = review.deciding_turn
  live was_a_slip = not review.better_moves.is_empty()

  <h3><Icon name={icons.star}/>"What made it unavoidable"</h3>
  <p class="choice">"Turn {@turn + 1}: {deed(history.positions[@turn], history.moves[@turn])}."</p>
  <p class="reason muted">
    (winner, loser) = (review.winner.title, review.winner.rival().title)
    if @was_a_slip {
      "Just before it, {loser} could have forced a win. After it, {winner} could, and never let go."
    } else {
      "From then on, {loser} had no way out unless {winner} slipped, and {winner} never did."
    }
  </p>
  if @was_a_slip and hints.advice is some(moves) {
    <p class="better">"The way to win was to {advice(history.game(), moves)}."</p>
  }
  <div class="row">
    <ShowMeWhy id="why" start={plan_start(history, review)}/>
    <button class="small" on.click={commands.run(:go_back_to(@turn))}>"Go back to it"</button>
    if @was_a_slip and hints.advice is none {
      <button class="small" on.click={commands.run(:what_would_have_won)}>
        "What would have won?"
      </button>
    }
  </div>
}
