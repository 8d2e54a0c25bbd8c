import widgets/toasts
import widgets/tooltips
import ./music/speaker { Speaker, WebSpeaker }
import ./rules/history { History }
import ./state/awards
import ./state/commands
import ./state/house  // Nothing calls its task, which starts with the page.
import ./state/memory
import ./state/play
import ./state/seats
import ./state/sound
import ./state/stage
import ./state/tried
import ./state/turns
import ./views/booth { Booth }
import ./views/cabinet { Cabinet }
import ./views/controls { Controls }
import ./views/endings { Endings }
import ./views/help { Primer }
import ./views/keys
import ./views/masthead { Masthead }
import ./views/notebook { Notebook }
import ./views/story { Story }
import ./views/verdict { Verdict }

with Speaker = WebSpeaker {}

// These cover every handler and task, including any that's added later.
claim before Speaker.queue(_) { not sound.is_muted }

// No move gets past the proof that the full-strength opponent keeps its win.
claim never uses History.play except [turns.advance]
claim never uses turns.advance except [turns.make, house.answer]

claim before awards.hang(award) {
  play.game.winner() == award.side
    and play.selection is :night(number)
    and award.night == number
    and award.side == seats.current.side
    and seats.current.rival != :friend
    and (award.metal == :silver or seats.current.rival == :full)
}

// Only a command can take back turns, restart the game or count help against it.
claim never uses play.rewind except [commands.run]
claim never uses play.start_over except [commands.run]
claim never uses play.count_help except [commands.run]

// Only a move can earn an award or a note, so looking at a plan can't.
claim never uses awards.hang except [turns.advance]
claim never uses tried.add except [turns.advance]

// A note is only made of the opening of a game against the page that has just finished.
claim before tried.add(attempt) {
  play.game.is_over()
    and seats.current.rival != :friend
    and play.history.moves.first() == attempt.opening
    and attempt.selection == play.selection
    and attempt.side == seats.current.side
}

// A reply is only remembered as it's made in a game against the page, and under that game's puzzle,
// side, strength and opening.
claim never uses memory.add except [turns.advance]

claim before memory.add(occasion, reply) {
  play.history.moves == [occasion.opening, reply]
    and occasion.selection == play.selection
    and occasion.side == seats.current.side
    and seats.current.rival.strength == occasion.strength
}

// Only a choice of side saves a side, and only a choice of opponent saves an opponent.
claim never uses seats.remember_side except [commands.choose_side]
claim never uses seats.remember_rival except [commands.choose_rival]

view Page() {
  <div class="room dark" on.keydown={keys.press(event)}>
    <Masthead/>
    <main>
      <Cabinet scene={stage.scene}/>
      <aside tabindex="-1">
        <Controls/>
        if stage.plan is some(plan) {
          <Endings plan={plan}/>
        } else if play.review is some(review) {
          <Verdict history={play.history} review={review}/>
        }
        if not tried.notes.is_empty() { <Notebook start={play.game} notes={tried.notes}/> }
        <Booth/>
        if play.history.moves.is_empty() {
          <section class="panel"><Primer/></section>
        } else if stage.plan is none {
          <Story history={play.history} review={play.review} last_time={memory.last_time}/>
        }
      </aside>
    </main>
    <toasts.ToastList/>
    <tooltips.Tooltips/>
  </div>
}
