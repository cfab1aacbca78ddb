// What holds for a finger wherever it lands on the sheet.
import browser

var missed_button = false

pub fn watch(sheet: HTMLElement) {
  // The browser gives a tap to a button that's near it, and many of ours change the plan unasked.
  sheet.on_pointerdown(press => {
    @missed_button = press.pointer_type != "mouse"
      and is_in_button(press.target?.as<Element>())
      and not is_in_button(document.element_from_point(press.client_x, press.client_y))
  })

  sheet.on_touchend(touch => if @missed_button and touch.cancelable { touch.prevent_default() })
}

fn is_in_button(element: Element?) -> Bool { element?.closest("button") is not none }
