// The page's keyboard shortcuts.
import widgets/shortcuts { Command }
import ./document
import ./editor

pub type Action = undo | redo | escape | remove

pub const commands: List<Command<Action>> = [
  Command { id: :escape, label: "Cancel, or deselect", keys: "escape" },
  Command { id: :remove, label: "Remove what's selected", keys: "delete" },
  Command { id: :undo, label: "Undo", keys: "mod+z" },
  Command { id: :redo, label: "Redo", keys: "mod+shift+z" },
]

pub fn run(action_id: Action) {
  match action_id {
    :undo => document.step_back()
    :redo => document.step_forward()
    :escape => editor.escape()
    :remove => editor.remove_selected()
  }
}
