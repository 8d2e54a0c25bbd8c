// One arrow on the board.
import widgets/toasts
import ../rules/game { Game }
import ../rules/jukebox { Arrow }
import ../state/hints
import ../state/play
import ../state/tried
import ../state/turns
import ../state/what_if
import ./layout { Pose }
import ./mark { Mark, worth }
import ./words { route, title }

type Standing = idle | cuttable | choice | traveled | looped | left_out | cut

fn was_followed(game: Game, arrow: Arrow) -> Bool {
  place = game.played.find(arrow.from) else return false
  next = if arrow.from == game.current() {
    game.final_loop().first()
  } else {
    game.played[place + 1]
  }

  next == arrow.to
}

fn standing(game: Game, arrow: Arrow, is_persons_turn: Bool) -> Standing {
  if game.cuts.has(arrow) { return :cut }
  if was_followed(game, arrow) {
    return if game.final_loop().has(arrow.from) { :looped } else { :traveled }
  }

  if is_persons_turn and game.allows(:cut(arrow)) { return :cuttable }
  if is_persons_turn and game.allows(:follow(arrow)) { return :choice }
  if game.is_over() { :left_out } else { :idle }
}

pub view Wire(game: Game, arrow: Arrow, pose: Pose) {
  live look = standing(game, arrow, play.is_persons_turn)
  live is_advised =
    not what_if.is_open and hints.advice is some(moves) and moves.any(move => move.arrow() == arrow)
  live is_deciding = not what_if.is_open
    and play.review is some(review)
    and play.history.moves[review.deciding_turn].arrow() == arrow
  live note = if @look == :cuttable { tried.note_on(:cut(arrow)) } else { none }
  live label = match @look {
    :cuttable if @note is some(note) => "Cut {route(game, arrow)}, tried: {worth(note)}"
    :cuttable => "Cut {route(game, arrow)}"
    :cut => "{route(game, arrow)}, which is cut"
    else => route(game, arrow)
  }

  fn press() {
    match @look {
      :cuttable => turns.make(:cut(arrow))
      :choice => turns.make(:follow(arrow))
      :idle if play.can_make(:pass) =>
        toasts.show("That’s the only way out of {title(game, arrow.from)}, so it has to stay.")
      else => {}
    }
  }

  <g
    id="arrow-{arrow.from}-{arrow.to}"
    class="wire {@look.name}"
    class.advised={@is_advised}
    transform="translate({pose.x} {pose.y}) rotate({pose.degrees})"
    role={if @look is :cuttable | :choice { "button" } else { "img" }}
    tabindex={if @look == :cuttable { 0 } else { -1 }}
    aria-label={@label}
    on.click={press()}
    on.keydown.enter={if not event.repeat { press() }}
    on.keydown.space.prevent={if not event.repeat { press() }}
  >
    <rect class="reach" x="-48" y="-21" width="96" height="42" rx="21"/>
    if @look == :cut {
      <path class="shaft" d="M-37 0H-20M20 0H37M27 -10L38 0L27 10"/>
    } else {
      <path class="shaft" d="M-37 0H37M25 -11L38 0L25 11"/>
    }
    if @note is some(note) {
      <g transform="rotate({-pose.degrees})"><Mark note={note}/></g>
    } else if @look is :cut | :cuttable {
      <Scissors/>
    }
    if @is_deciding { <Star degrees={-pose.degrees}/> }
  </g>
}

view Scissors() {
  <g class="scissors">
    <path d="M-5 6L8 -16M5 6L-8 -16"/>
    <circle cx="-7" cy="11" r="5"/>
    <circle cx="7" cy="11" r="5"/>
  </g>
}

// Marks the choice that decided the game. It's turned back, so that it stands upright.
view Star(degrees: F64) {
  <path
    class="star"
    transform="translate(0 33) rotate({degrees})"
    d="M0 -15L4.4 -6L14.3 -4.6L7 2.3L8.8 12L0 7.5L-8.8 12L-7 2.3L-14.3 -4.6L-4.4 -6z"
  />
}
