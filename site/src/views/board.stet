// The drawing of the records and their arrows.
import ../state/play
import ../state/stage { Scene }
import ./disc { Disc }
import ./layout { Layout }
import ./wire { Wire }

const widest_phone = 640

var is_upright = false

task follow_window {
  loop {
    @is_upright = Window.size().0 <= widest_phone
    await Window.wait_for(["resize"])
  }
}

pub view Board(scene: Scene) {
  live layout = Layout.of(play.puzzle.rack, @is_upright)

  <svg
    id="board"
    class="board"
    viewBox="0 0 {@layout.width} {@layout.height}"
    role="group"
    aria-label="Records"
  >
    <defs><path id="title-arc" d="M-36 27A45 45 0 1 1 36 27"/></defs>
    uncut = play.puzzle.jukebox
    for arrow in uncut.arrows() key (arrow.from, arrow.to) {
      is_two_way = uncut.records[arrow.to].exits.has(arrow.from)
      <Wire scene={scene} arrow={arrow} pose={@layout.pose(arrow, is_two_way)}/>
    }
    for id, center in @layout.centers key id {
      <Disc scene={scene} id={id} center={center} is_upright={@is_upright}/>
    }
  </svg>
}
