// The keys that work anywhere on the sheet.
import widgets/shortcuts { Command }
import ./desk
import ./gestures
import ./typing

pub type Action = undo | redo | cancel

pub const all = [
  Command { id: Action.undo, label: "Undo", keys: "mod+z" },
  Command { id: Action.redo, label: "Redo", keys: "mod+shift+z" },
  Command { id: Action.cancel, label: "Cancel a drag on the chart or the gauge", keys: "escape" },
]

var listener = shortcuts.Listener()

pub fn press(key: KeyEvent) {
  // A field keeps Ctrl+Z only until its text is entered. After that, the browser's own undo would
  // change the text and not the plan.
  in_text_field = key.in_text_field and typing.is_under_way
  match @listener.press(KeyEvent { ..key, in_text_field }, all) else return {
    :undo => desk.undo()
    :redo => desk.redo()
    :cancel => gestures.take_back()
  }
}
