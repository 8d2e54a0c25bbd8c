// The buttons that help with the game in hand.
import icons { Icon }
import ../state/play

pub view Controls() {
  <div class="controls">
    <button disabled={not play.is_persons_turn} on.click={play.show_hint()}>
      <Icon name={icons.lightbulb}/>"Hint"
    </button>
    <button disabled={not play.can_undo} on.click={play.undo()}>
      <Icon name={icons.undo_2}/>"Undo"
    </button>
    <button disabled={not play.can_start_over} on.click={play.start_over()}>
      <Icon name={icons.rotate_ccw}/>"Start over"
    </button>
  </div>
}
