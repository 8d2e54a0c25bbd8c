// The buttons that help with the game in hand.
import icons { Icon }
import ../state/commands
import ../state/play
import ./cabinet { scroll_to_hint }

pub view Controls() {
  <div class="controls">
    <button disabled={not commands.can_run(:hint)} on.click={give_hint()}>
      <Icon name={icons.lightbulb}/>"Hint"
    </button>
    <button disabled={not commands.can_run(:undo)} on.click={commands.run(:undo)}>
      <Icon name={icons.undo_2}/>"Undo"
    </button>
    <button disabled={play.is_new} on.click={commands.run(:start_over)}>
      <Icon name={icons.rotate_ccw}/>"Start over"
    </button>
  </div>
}

// The button and the H key both do this. With no hint to give, nothing scrolls either.
pub fn give_hint() {
  if not commands.can_run(:hint) { return }
  commands.run(:hint)
  scroll_to_hint()
}
