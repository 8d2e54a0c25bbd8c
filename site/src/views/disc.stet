// One record on the board.
import ../rules/game { Game, Move, cut_turns }
import ../rules/jukebox { Arrow }
import ../state/medley
import ../state/stage { Scene }
import ../state/turns
import ./faces { Face }
import ./layout { Point }
import ./words { signed, title, tone }

type Standing = waiting | played | current | looped | left_out

fn standing(game: Game, id: Int) -> Standing {
  if game.is_over() {
    return if game.final_loop().has(id) { :looped } else { :left_out }
  }

  if game.current() == id { :current } else if game.played.has(id) { :played } else { :waiting }
}

pub view Disc(scene: Scene, id: Int, center: Point, is_upright: Bool) {
  live record = scene.game.jukebox.records[id]
  live move = Move.follow(Arrow { from: scene.game.current(), to: id })
  live is_choice = scene.offers(@move)
  live description =
    "{title(scene.game, id)}, mood {signed(@record.mood)}, {@record.picker.title} picks next"

  // A press asks the stage itself, which may have moved on since `scene` was drawn.
  fn press() {
    if stage.scene.offers(@move) { turns.make(@move) } else { stage.listen_to(id) }
  }

  <g
    id="record-{id}"
    class="disc {standing(scene.game, id).name}"
    class.sounding={medley.record == id}
    class.choice={@is_choice}
    transform="translate({center.x} {center.y})"
    role="button"
    tabindex="0"
    aria-label={@description}
    on.click={press()}
    on.keydown.enter={if not event.repeat { press() }}
    on.keydown.space.prevent={if not event.repeat { press() }}
  >
    <circle class="halo" r="72"/>
    <Vinyl/>
    <Face patron={@record.picker}/>
    <text class="song">
      <textPath href="#title-arc" startOffset="50%">{title(scene.game, id)}</textPath>
    </text>
    <text class="mood {tone(@record.mood)}" y="57">{signed(@record.mood)}</text>
    if scene.game.played.find(id) is some(place) {
      <Sticker place={place} is_upright={is_upright}/>
    }
  </g>
}

view Vinyl() {
  <g class="vinyl">
    <circle class="wax" r="66"/>
    for radius in [38, 45, 52, 59] { <circle class="groove" r={radius}/> }
    <path class="sheen" d="M0 0L52 -39A65 65 0 0 1 65 -3zM0 0L-52 39A65 65 0 0 1 -65 3z"/>
    <circle class="label" r="31"/>
  </g>
}

// Shows the turn on which the record was picked, on a side that no arrow reaches.
view Sticker(place: Int, is_upright: Bool) {
  if place == 0 {
    <g class="sticker" transform="rotate({if is_upright { 0 } else { -90 }}) translate(0 -72)">
      <rect x="-29" y="-10" width="58" height="20" rx="10"/>
      <text y="4.5">"START"</text>
    </g>
  } else {
    <g class="sticker" transform={if is_upright { "translate(-72 0)" } else { "translate(0 -72)" }}>
      <rect x="-12" y="-10" width="24" height="20" rx="10"/>
      <text y="4.5">"{cut_turns + place}"</text>
    </g>
  }
}
