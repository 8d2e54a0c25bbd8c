// The keyboard's shortcuts.
import widgets/shortcuts { Command }
import ./play
import ./sound
import ./what_if

pub type Shortcut = hint | undo | start_over | mute | close_plan

pub const commands: List<Command<Shortcut>> = [
  Command { id: :hint, label: "Hint", keys: "h" },
  Command { id: :undo, label: "Undo", keys: "u" },
  Command { id: :start_over, label: "Start over", keys: "r" },
  Command { id: :mute, label: "Sound on or off", keys: "m" },
  Command { id: :close_plan, label: "Back to my game", keys: "escape" },
]

var listener = shortcuts.Listener()

pub fn press(key: KeyEvent) {
  if key.repeat { return }

  // With no plan to close, Escape is left to the browser.
  offered = commands.filter(command => command.id != :close_plan or what_if.is_open)
  shortcut = @listener.press(key, offered) else return
  match shortcut {
    :hint => if play.is_persons_turn { play.show_hint() }
    :undo => play.undo()
    :start_over => play.start_over()
    :mute => sound.toggle()
    :close_plan => what_if.close_and_refocus()
  }
}
