// What the keys do.
import widgets/shortcuts { Command }
import ./editing/editor { Tool }
import ./editing/edits { snap_inches }
import ./map/steering
import ./map/tools
import ./state/session

pub type Order =
  | undo
  | redo
  | delete
  | join
  | finish
  | back_out
  | nudge(Int, Int)
  | use(Tool)
  | steer(Int, Int)
  | press(adds: Bool)

const always: List<Command<Order>> = [
  Command { id: Order.undo, label: "Undo", keys: "mod+z" },
  Command { id: Order.redo, label: "Redo", keys: "mod+shift+z" },
  Command { id: Order.back_out, label: "Cancel", keys: "escape" },
]

const for_tools: List<Command<Order>> = tools.all.map(tool => Command {
  id: Order.use(tool),
  label: tools.label(tool),
  keys: tools.keys(tool),
})

const for_selection: List<Command<Order>> = [
  Command { id: Order.delete, label: "Delete", keys: "delete" },
  Command { id: Order.delete, label: "Delete", keys: "backspace" },
  Command { id: Order.join, label: "Join into one bed", keys: "j" },
]

const for_moving: List<Command<Order>> = [
  Command { id: Order.nudge(-1, 0), label: "Move left", keys: "left" },
  Command { id: Order.nudge(1, 0), label: "Move right", keys: "right" },
  Command { id: Order.nudge(0, -1), label: "Move up", keys: "up" },
  Command { id: Order.nudge(0, 1), label: "Move down", keys: "down" },
]

const for_map: List<Command<Order>> = [
  Command { id: Order.press(false), label: "Click", keys: "space" },
  Command { id: Order.press(true), label: "Select more", keys: "shift+space" },
  Command { id: Order.steer(-1, 0), label: "Point left", keys: "shift+left" },
  Command { id: Order.steer(1, 0), label: "Point right", keys: "shift+right" },
  Command { id: Order.steer(0, -1), label: "Point up", keys: "shift+up" },
  Command { id: Order.steer(0, 1), label: "Point down", keys: "shift+down" },
]

// The arrows need no Shift to steer the pointer, unless there's a selection for them to move.
const for_pointer: List<Command<Order>> = [
  Command { id: Order.steer(-1, 0), label: "Point left", keys: "left" },
  Command { id: Order.steer(1, 0), label: "Point right", keys: "right" },
  Command { id: Order.steer(0, -1), label: "Point up", keys: "up" },
  Command { id: Order.steer(0, 1), label: "Point down", keys: "down" },
]

fn has_focus(selector: Str) -> Bool { not Window.find("{selector}:focus-within", "id").is_empty() }

// A menu has all the keys while it's open, and a slider has the arrows. Enter belongs to whatever
// has the focus.
pub fn available() -> List<Command<Order>> {
  if has_focus("[role=menu]") { return [] }
  var commands = always + for_tools
  if has_focus("[type=range]") { return commands }
  can_move = not session.selected.is_empty() or session.editor.tool is :move_picture
  if has_focus("#map") {
    commands.extend(for_map)
    if not can_move or steering.is_holding { commands.extend(for_pointer) }
    if session.is_outlining {
      commands.push(Command { id: Order.finish, label: "Finish", keys: "enter" })
    }
  }

  if not session.selected.is_empty() { commands.extend(for_selection) }
  if can_move { commands.extend(for_moving) }
  commands
}

pub fn run(order: Order) {
  match order {
    :undo => session.undo()
    :redo => session.redo()
    :delete => session.delete_selected()
    :join => session.join(session.selected.map(item => item.id))
    :finish => session.finish_outline()
    :back_out => if session.editor.gesture is :idle { session.select([]) } else { session.cancel() }
    :nudge(right, down) => session.nudge(right * snap_inches, down * snap_inches)
    :use(tool) => session.choose_tool(tool)
    :steer(right, down) => steering.step(right, down)
    :press(adds) => steering.press(adds)
  }
}
