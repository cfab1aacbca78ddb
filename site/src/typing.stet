// A mouse's press takes the focus from a field, which enters what was typed there. A finger that
// drags leaves the focus where it is, so the entry would be lost, or come late and spoil the drag.
import browser

// This listens ahead of the handlers inside the sheet, so that the entry is made first.
pub fn enter_before_drags(sheet: HTMLElement) {
  sheet.on_pointerdown(press => {
    is_on_handle = press.target?.as<Element>()?.closest(`svg, [type="range"]`) is not none
    if is_on_handle and sheet.query_selector("[inputmode]:focus") is some(field) { field.blur() }
  }, capture: true)
}
