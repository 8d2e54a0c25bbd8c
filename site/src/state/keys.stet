// The keyboard's shortcuts.
import widgets/shortcuts { Command }
import ./play
import ./sound

pub type Shortcut = hint | undo | start_over | mute

pub const commands: List<Command<Shortcut>> = [
  Command { id: :hint, label: "Hint", keys: "h" },
  Command { id: :undo, label: "Undo", keys: "u" },
  Command { id: :start_over, label: "Start over", keys: "r" },
  Command { id: :mute, label: "Sound on or off", keys: "m" },
]

var listener = shortcuts.Listener()

pub fn press(key: KeyEvent) {
  if key.repeat { return }
  shortcut = @listener.press(key, commands) else return
  match shortcut {
    :hint => if play.is_persons_turn { play.show_hint() }
    :undo => play.undo()
    :start_over => play.start_over()
    :mute => sound.toggle()
  }
}
