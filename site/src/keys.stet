// The keyboard.
import widgets/shortcuts { Command }
import ./play
import ./workshop

pub type Action = tip_left | tip_right | undo | hint | restart

pub const commands: List<Command<Action>> = [
  Command { id: :tip_left, label: "Tip left", keys: "left" },
  Command { id: :tip_right, label: "Tip right", keys: "right" },
  Command { id: :undo, label: "Undo", keys: "z" },
  Command { id: :hint, label: "Hint", keys: "h" },
  Command { id: :restart, label: "Restart", keys: "r" },
]

// Other keys that people try, which the help doesn't list.
const aliases: List<Command<Action>> = [
  Command { id: :tip_left, label: "Tip left", keys: "a" },
  Command { id: :tip_right, label: "Tip right", keys: "d" },
  Command { id: :undo, label: "Undo", keys: "mod+z" },
]

var listener = shortcuts.Listener()

pub fn press(event: KeyEvent) {
  if workshop.is_open { return }
  chosen = @listener.press(event, commands + aliases) else return

  // Holding an arrow down would spend dozens of tips.
  if event.repeat and chosen != :undo { return }
  match chosen {
    :tip_left => play.tip(:left)
    :tip_right => play.tip(:right)
    :undo => play.take_back()
    :hint => play.ask_for_hint()
    :restart => play.start_over()
  }
}
