// The page's keyboard shortcuts.
import widgets/shortcuts { Command }
import ../editing/tools { Tool }
import ./document
import ./editor
import ./pen
import ./pointer

pub type Action = undo | redo | escape | remove | next_carpet | previous_carpet | pick_up(Tool?)

pub table key_for(tool: Tool?) -> Str {
  none           => "v"
  some(:walls)   => "w"
  some(:door)    => "d"
  some(:pillar)  => "p"
  some(:barrier) => "b"
  some(:aisle)   => "a"
  some(:men)     => "1"
  some(:women)   => "2"
  some(:chairs)  => "3"
  some(:imam)    => "i"
}

pub const toolbox: List<Tool?> = [none] + Tool.all.map(tool => some(tool))

pub fn tool_name(tool: Tool?) -> Text { tool?.label else "Select" }

pub fn all() -> List<Command<Action>> {
  general: List<Command<Action>> = [
    Command { id: :escape, label: "Cancel, or deselect", keys: "escape" },
    Command { id: :remove, label: "Remove what's selected, or the last point", keys: "delete" },
    Command { id: :remove, label: "The same", keys: "backspace" },
    Command { id: :undo, label: "Undo", keys: "mod+z" },
    Command { id: :redo, label: "Redo", keys: "mod+shift+z" },
    Command { id: :next_carpet, label: "Show the next carpet's way out", keys: "n" },
    Command { id: :previous_carpet, label: "Show the previous one's", keys: "shift+n" },
  ]

  general + toolbox.map(tool => Command {
    id: Action.pick_up(tool),
    label: tool_name(tool),
    keys: key_for(tool),
  })
}

pub fn run(chosen: Action) {
  match chosen {
    :undo => if not pen.take_back() { document.step_back() }
    :redo => document.step_forward()
    :escape => escape()
    :remove => if not pen.take_back() { editor.remove_selected() }
    :next_carpet => pointer.step_through_carpets(1)
    :previous_carpet => pointer.step_through_carpets(-1)
    :pick_up(tool) => pen.pick_up(tool)
  }
}

// Each press gives up one thing: the half-drawn shape, and then the tool or the selection.
fn escape() {
  if pen.tool is none {
    editor.escape()
    pointer.point_at_nothing()
  } else if pen.sketch.size > 1 or not pen.placed.is_empty() {
    pen.clear()
  } else {
    pen.pick_up(none)
  }
}
