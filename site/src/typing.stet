// Text that has been typed in one of the sheet's fields, and not yet entered.
import browser

// What the field held before that typing began.
var text_before: Text? = none
pub live is_under_way = @text_before is not none

// Follows every field inside the sheet. An entry that can't be read is still under way.
pub fn watch(sheet: HTMLElement) {
  sheet.on_beforeinput(_ => if @text_before is none { @text_before = focused_field()?.value })
  sheet.on_input(_ => if @text_before == focused_field()?.value { @text_before = none })
  sheet.on_change(_ => if sheet.query_selector(":focus:invalid") is none { @text_before = none })
  sheet.on_focusout(_ => @text_before = none)
}

// Takes the focus from the field that has it, which enters its text. The browser leaves the focus
// there for a finger's drag, so `gestures.watch` calls this.
pub fn finish() {
  if focused_field() is some(field) { field.blur() }
}

fn focused_field() -> HTMLInputElement? {
  document.query_selector("[inputmode]:focus")?.as<HTMLInputElement>()
}
