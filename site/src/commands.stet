// The keys that work anywhere on the sheet.
import widgets/shortcuts { Command }
import ./desk

pub type Action = undo | redo | cancel

pub const all = [
  Command { id: Action.undo, label: "Undo", keys: "mod+z" },
  Command { id: Action.redo, label: "Redo", keys: "mod+shift+z" },
  Command { id: Action.cancel, label: "Cancel a drag on the chart or the gauge", keys: "escape" },
]

var listener = shortcuts.Listener()

pub fn press(key: KeyEvent) {
  match @listener.press(key, all) else return {
    :undo => desk.undo()
    :redo => desk.redo()
    :cancel => desk.cancel()
  }
}
