// What each kind of field takes, which is said whenever a figure is refused.
import notices { Notice, Notices }
import widgets/toasts

// Each field's label starts with its Figure's.
pub table Figure | label: Str      | takes: Str {
  load           | "Tons in barge" | "Enter whole tons, 0 or more."
  amount         | "Tons to shift" | "Enter whole tons, 1 or more."
  reading        | "Gauge on"      | "Enter feet from 0 to 8 in tenths."
}

// A field's handler calls this for a figure that's blank or out of range.
pub fn Figure.refuse(self) { toasts.show(@takes) }

// Stet refuses text that doesn't read as a field's number before any handler runs, and only says
// that it isn't valid. Its reader knows each language's digits and marks, so the fields keep that,
// and its notice is reworded here.
pub view Refusals() {
  <Notices class="refusals">
    view show(notice) {
      <span>{reworded(notice)}</span>
      <notices.Buttons notice={notice}/>
    }
  </Notices>
}

// Outside a form, a notice names its field only by starting with the label.
fn reworded(notice: Notice) -> Text {
  (label, _) = notice.text.cut(':')
  match Figure.all.first_where(figure => label.starts_with(figure.label)) {
    some(figure) if notice.kind == :invalid => "{label}: {figure.takes}"
    else => notice.text
  }
}
