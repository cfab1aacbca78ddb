// What holds for a finger wherever it lands on the sheet.
import browser
import ./desk
import ./typing

var missed_button = false

pub fn watch(sheet: HTMLElement) {
  // These go ahead of the handlers of a drag or a tap, so that what has been typed is entered
  // first. A scroll leaves it unentered.
  sheet.on_pointermove(move => {
    if desk.course is not none { desk.follow(move.pointer_id, move.client_x, move.client_y) }
    if desk.course == :drag { typing.finish() }
  }, capture: true)

  sheet.on_pointerup(_ => if desk.course == :tap { typing.finish() }, capture: true)

  // A second finger makes a pinch, wherever it lands.
  document.on_touchstart(touch => if touch.touches.size > 1 { desk.cancel() })

  // The browser gives a tap to a button that's near it, and many of ours change the plan unasked.
  sheet.on_pointerdown(press => {
    @missed_button = press.pointer_type != "mouse"
      and is_in_button(press.target?.as<Element>())
      and not is_in_button(document.element_from_point(press.client_x, press.client_y))
  })

  sheet.on_touchend(touch => if @missed_button and touch.cancelable { touch.prevent_default() })
}

fn is_in_button(element: Element?) -> Bool { element?.closest("button") is not none }
