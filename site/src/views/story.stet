// The turns so far. Once the game is over, it also shows who was winning after each.
import ../rules/forecast { favorite }
import ../rules/game { Move }
import ../rules/history { History }
import ../rules/review { Review }
import ./faces { Portrait }
import ./words { deed, route }

const reply_turn = 1

pub view Story(history: History, review: Review?, last_time: Move?) {
  <section class="story panel" aria-label="Turns">
    <header>
      <h2>"Turn by turn"</h2>
      if review is not none { <small class="muted">"Who could force a win"</small> }
    </header>
    <ol>
      for turn, move in history.moves key turn {
        <li class.deciding={review?.deciding_turn == turn}>
          <span class="deed">{deed(history.positions[turn], move)}</span>
          if review is not none {
            leader = favorite(history.positions[turn + 1])
            <span class="leader" role="img" aria-label="{leader.title} could force a win">
              <Portrait patron={leader}/>
            </span>
          }
          if turn == reply_turn and last_time is some(reply) {
            cut = reply.arrow().map(arrow => route(history.positions[turn], arrow)) else "no cut"
            <small class="last-time">"Last time: {cut}"</small>
          }
          if review?.sealing_turn == turn and turn + 1 < history.moves.size {
            <small class="sealed">"After this, not even a slip could change who won."</small>
          }
        </li>
      }
    </ol>
  </section>
}
