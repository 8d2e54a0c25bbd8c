// The keyboard's shortcuts.
import widgets/shortcuts { Command }
import ../state/commands
import ../state/sound
import ../state/stage
import ./controls { give_hint }

pub type Shortcut = hint | undo | start_over | mute | close_plan

pub const bindings: List<Command<Shortcut>> = [
  Command { id: :hint, label: "Hint", keys: "h" },
  Command { id: :undo, label: "Undo", keys: "u" },
  Command { id: :start_over, label: "Start over", keys: "r" },
  Command { id: :mute, label: "Sound on or off", keys: "m" },
  Command { id: :close_plan, label: "Back to my game", keys: "escape" },
]

var listener = shortcuts.Listener()

pub fn press(key: KeyEvent) {
  if key.repeat { return }

  // With no plan to close, Escape is left to the browser.
  offered = bindings.filter(binding => binding.id != :close_plan or stage.plan is not none)
  shortcut = @listener.press(key, offered) else return
  match shortcut {
    :hint => give_hint()
    :undo => commands.run(:undo)
    :start_over => commands.run(:start_over)
    :mute => sound.toggle()
    :close_plan => stage.close_plan_and_refocus()
  }
}
