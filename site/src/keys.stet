// The keyboard.
import widgets/shortcuts { Command }
import ./making/tools { Brush, Needs, Tool }
import ./play
import ./rules/grid { Direction, clockwise }
import ./workshop

pub type Action = tip_left | tip_right | undo | hint | restart

pub const commands: List<Command<Action>> = [
  Command { id: :tip_left, label: "Tip left", keys: "left" },
  Command { id: :tip_right, label: "Tip right", keys: "right" },
  Command { id: :undo, label: "Undo", keys: "z" },
  Command { id: :hint, label: "Hint", keys: "h" },
  Command { id: :restart, label: "Restart", keys: "r" },
]

// Other keys that people try, which the help doesn't list.
const aliases: List<Command<Action>> = [
  Command { id: :tip_left, label: "Tip left", keys: "a" },
  Command { id: :tip_right, label: "Tip right", keys: "d" },
  Command { id: :undo, label: "Undo", keys: "mod+z" },
]

var listener = shortcuts.Listener()

// None of the game's keys works in the workshop, where they'd act on a game that can't be seen.
pub fn press(event: KeyEvent) {
  if workshop.is_open { press_in_workshop(event) } else { press_in_game(event) }
}

fn press_in_game(event: KeyEvent) {
  chosen = @listener.press(event, commands + aliases) else return

  // Holding an arrow down would spend dozens of tips.
  if event.repeat and chosen != :undo { return }
  match chosen {
    :tip_left => play.tip(:left)
    :tip_right => play.tip(:right)
    :undo => play.take_back()
    :hint => play.ask_for_hint()
    :restart => play.restart()
  }
}

pub type Craft = take_up(Tool) | undo

pub const workshop_commands: List<Command<Craft>> = [
  Command { id: :take_up(:canal), label: "Canal", keys: "c" },
  Command { id: :take_up(:drop), label: "Drop", keys: "o" },
  Command { id: :take_up(:ridge), label: "Ridge, and again to turn it", keys: "g" },
  Command { id: :take_up(:spot), label: "Spot", keys: "t" },
  Command { id: :take_up(:flesh), label: "Flesh", keys: "f" },
  Command { id: :take_up(:passage), label: "Passage", keys: "p" },
  Command { id: :take_up(:wall), label: "Wall", keys: "w" },
  Command { id: :take_up(:way_out), label: "Way out", keys: "e" },
  Command { id: :undo, label: "Undo", keys: "z" },
]

const workshop_aliases: List<Command<Craft>> = [Command { id: :undo, label: "Undo", keys: "mod+z" }]

fn press_in_workshop(event: KeyEvent) {
  // An arrow leads back to the board, from a tool's button or wherever else Tab has gone.
  if is_plain(event) and arrow_for(event.key) is not none { return Window.focus("board") }

  brush = copy workshop.brush
  if is_plain(event) and event.key.to_int() is some(digit) and Needs.of(digit) is some(needs) {
    return workshop.take_up(Brush { ..brush, tool: :flap, needs })
  }

  chosen = @listener.press(event, workshop_commands + workshop_aliases) else return
  match chosen {
    :take_up(:ridge) if brush.tool == :ridge =>
      workshop.take_up(Brush { ..brush, arrow: clockwise(brush.arrow) })
    :take_up(tool) => workshop.take_up(Brush { ..brush, tool })
    :undo => workshop.take_back()
  }
}

// The keys that work while the board has the focus. Shift and an arrow is a drag of one cell.
pub fn press_on_board(event: KeyEvent) {
  if not is_plain(event) { return }
  workshop.end_gesture()
  match (arrow_for(event.key), event.shift) {
    (some(way), false) => workshop.move(way)
    (some(way), true) => workshop.touch(:drag(workshop.cursor, way))
    (none, _) if event.key is " " | "Enter" => workshop.touch(:tap(workshop.cursor, none))
    else => return
  }

  event.prevent_default()
}

fn is_plain(event: KeyEvent) -> Bool {
  not (event.in_text_field or event.ctrl or event.alt or event.meta)
}

table arrow_for(key: Str) -> Direction? {
  "ArrowUp"    => :up
  "ArrowRight" => :right
  "ArrowDown"  => :down
  "ArrowLeft"  => :left
  else         => none
}
