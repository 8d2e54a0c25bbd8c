// One arrow on the board.
import widgets/toasts
import ../rules/game { Game }
import ../rules/jukebox { Arrow }
import ../state/stage { Scene }
import ../state/turns
import ./layout { Pose }
import ./mark { Mark, worth }
import ./words { route, title }

type Standing = idle | cuttable | choice | traveled | looped | left_out | cut

fn was_followed(game: Game, arrow: Arrow) -> Bool {
  place = game.played.find(arrow.from) else return false
  next = if arrow.from == game.current() {
    game.final_loop().first()
  } else {
    game.played[place + 1]
  }

  next == arrow.to
}

fn standing(scene: Scene, arrow: Arrow) -> Standing {
  game = scene.game
  if game.cuts.has(arrow) { return :cut }
  if was_followed(game, arrow) {
    return if game.final_loop().has(arrow.from) { :looped } else { :traveled }
  }

  if scene.offers(:cut(arrow)) { return :cuttable }
  if scene.offers(:follow(arrow)) { return :choice }
  if game.is_over() { :left_out } else { :idle }
}

pub view Wire(scene: Scene, arrow: Arrow, pose: Pose) {
  live look = standing(scene, arrow)
  live is_advised = scene.advice is some(moves) and moves.any(move => move.arrow() == arrow)
  live is_deciding = scene.deciding_move?.arrow() == arrow
  live note = scene.note_on(:cut(arrow))
  live name = route(scene.game, arrow)
  live label = match @look {
    :cuttable if @note is some(note) => "Cut {@name}, tried: {worth(note)}"
    :cuttable => "Cut {@name}"
    :cut => "{@name}, which is cut"
    else => @name
  }

  fn press() {
    match @look {
      :cuttable => turns.make(:cut(arrow))
      :choice => turns.make(:follow(arrow))
      :idle if stage.scene.offers(:pass) => toasts.show(
        "That’s the only way out of {title(scene.game, arrow.from)}, so it has to stay."
      )
      else => {}
    }
  }

  <g
    id="arrow-{arrow.from}-{arrow.to}"
    class="wire {@look.name}"
    class.advised={@is_advised}
    transform="translate({pose.x} {pose.y}) rotate({pose.degrees})"
    role={if @look is :cuttable | :choice { "button" } else { "img" }}
    tabindex={if @look == :cuttable { 0 } else { -1 }}
    aria-label={@label}
    on.click={press()}
    on.keydown.enter={if not event.repeat { press() }}
    on.keydown.space.prevent={if not event.repeat { press() }}
  >
    <rect class="reach" x="-48" y="-21" width="96" height="42" rx="21"/>
    if @look == :cut {
      <path class="shaft" d="M-37 0H-20M20 0H37M27 -10L38 0L27 10"/>
    } else {
      <path class="shaft" d="M-37 0H37M25 -11L38 0L25 11"/>
    }
    if @note is some(note) {
      <g transform="rotate({-pose.degrees})"><Mark note={note}/></g>
    } else if @look is :cut | :cuttable {
      <Scissors/>
    }
    if @is_deciding { <Star degrees={-pose.degrees}/> }
  </g>
}

view Scissors() {
  <g class="scissors">
    <path d="M-5 6L8 -16M5 6L-8 -16"/>
    <circle cx="-7" cy="11" r="5"/>
    <circle cx="7" cy="11" r="5"/>
  </g>
}

// Marks the choice that decided the game. It's turned back, so that it stands upright.
view Star(degrees: F64) {
  <path
    class="star"
    transform="translate(0 33) rotate({degrees})"
    d="M0 -15L4.4 -6L14.3 -4.6L7 2.3L8.8 12L0 7.5L-8.8 12L-7 2.3L-14.3 -4.6L-4.4 -6z"
  />
}
