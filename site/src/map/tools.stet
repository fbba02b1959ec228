// The tools beside the map, and the words that say how each is used.
import icons { Icon }
import widgets/shortcuts { Keys }
import ../editing/editor { Editor, Tool }
import ../plan/item { Kind }
import ../state/session

pub const all: List<Tool> = [Tool.select, Tool.pan][..] + Kind.all.map(kind => Tool.draw(kind))

pub fn label(tool: Tool) -> Text {
  match tool {
    :select => "Select"
    :pan => "Pan"
    :move_picture => "Move picture"
    :mark_picture => "Set scale"
    :draw(kind) => kind.label
  }
}

pub table keys(tool: Tool) -> Keys {
  :select                        => "v"
  :pan                           => "h"
  :draw(:lawn)                   => "l"
  :draw(:bank)                   => "k"
  :draw(:paving)                 => "a"
  :draw(:bed)                    => "b"
  :draw(:building)               => "u"
  :draw(:pond)                   => "o"
  :draw(:fence)                  => "f"
  :draw(:sign)                   => "s"
  :draw(:tree)                   => "t"
  :draw(:post)                   => "p"
  :draw(:trailer)                => "r"
  :move_picture or :mark_picture => ""
}

pub fn hint(editor: Editor) -> Text {
  kind = match editor.tool {
    :select if editor.is_adding => return "Tap a thing to select it too, or to let it go."
    :select if editor.selection.is_empty() =>
      return "Drag a tree to move it, or drag a box round several to join them."
    :select => return "Drag it to move it. Shift and a click selects more."
    :pan => return "Drag to move the map. Scroll or pinch to zoom."
    :move_picture => return "Drag the picture, or use the arrow keys."
    :mark_picture if session.marks.is_empty() =>
      return "Mark two points whose real distance you know."
    :mark_picture => return "Mark the second point."
    :draw(drawn) => drawn
  }

  match (kind.form, editor.gesture is :outlining(_)) {
    (:spot, _) if kind is :trailer => "Click where the mowers are unloaded."
    (:spot, _) => "Point to see what a {kind.name} would add, and click to place it."
    (:line, false) => "Drag from one end of the {kind.name} to the other."
    (:line, true) => "Click its other end."
    (:area, false) => "Drag a rectangle, or click each corner of the {kind.name}."
    (:area, true) => "Click the next corner, or the first to finish."
  }
}

pub view ToolRail() {
  <div class="tools" role="group" aria-label="Tools">
    for tool in all key label(tool) {
      <button
        class="plain"
        data-tip="Shortcut: {keys(tool).upper_ascii()}"
        aria-pressed={session.editor.tool == tool}
        on.click={session.choose_tool(tool)}
      >
        <ToolIcon tool={tool}/>
        "{label(tool)}"
      </button>
    }
  </div>
}

pub view ToolIcon(tool: Tool) {
  live picture = match tool {
    :select => icons.mouse_pointer_2
    :pan => icons.hand
    :move_picture => icons.move
    :mark_picture => icons.ruler
    :draw(:lawn) => icons.sprout
    :draw(:bank) => icons.triangle_right
    :draw(:paving) => icons.brick_wall
    :draw(:bed) => icons.flower_2
    :draw(:building) => icons.building
    :draw(:pond) => icons.droplets
    :draw(:fence) => icons.fence
    :draw(:sign) => icons.signpost
    :draw(:tree) => icons.tree_deciduous
    :draw(:post) => icons.lamp_floor
    :draw(:trailer) => icons.truck
  }

  <Icon name={@picture}/>
}
