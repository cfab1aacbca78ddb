// Follows a mouse or a finger from when it lands on the sheet until it lifts.
//
// A press on a handle takes hold of it, and its Stroke settles whether that's a tap, a drag or a
// scroll. A drag is only previewed, until it's kept by letting go or else taken back.
import browser
import ./desk
import ./scale { width }
import ./stroke { Course, Stroke, is_finger }
import ./typing

pub type Handle = departure(trip: Int) | reading(midnight: Int) | slider(EventTarget)

// `under_finger` is where a finger has put a slider, which may not have been shown yet.
data Grab { handle: Handle, pointer: Int, stroke: Stroke, under_finger: Int? = none }

var grab: Grab? = none
live course: Course? = @grab?.stroke.course
pub live is_holding = @grab is not none

// What each finger on the screen landed on, whether or not it has a hold.
var touched: List<EventTarget> = []
var missed_button = false

// What holds for a pointer wherever it lands on the sheet.
pub fn watch(sheet: HTMLElement) {
  // These go ahead of the handlers of a drag or a tap, so that what has been typed is entered
  // first. A scroll leaves it unentered.
  sheet.on_pointermove(move => {
    if edit @grab is some(held) and held.pointer == move.pointer_id {
      held.stroke.follow(move.client_x, move.client_y)
    }

    if @course == :drag { typing.finish() }
  }, capture: true)

  sheet.on_pointerup(_ => if @course == :tap { typing.finish() }, capture: true)

  document.on_touchstart(touch => {
    note_fingers(touch)

    // A second finger makes a pinch, wherever it lands.
    if @touched.size > 1 { take_back() }
  })

  document.on_touchend(touch => note_fingers(touch))
  document.on_touchcancel(touch => note_fingers(touch))

  // The browser gives a tap to a button that's near it, and many of ours change the plan unasked.
  sheet.on_pointerdown(press => {
    @missed_button = press.pointer_type != "mouse"
      and is_in_button(press.target?.as<Element>())
      and not is_in_button(document.element_from_point(press.client_x, press.client_y))
  })

  sheet.on_touchend(touch => if @missed_button and touch.cancelable { touch.prevent_default() })
}

fn note_fingers(touch: TouchEvent) { @touched = touch.touches.map(finger => finger.target) }

fn is_in_button(element: Element?) -> Bool { element?.closest("button") is not none }

// A press takes back any drag that's under way, and keeps any other preview, such as a slider's.
pub fn take_hold(handle: Handle, press: PointerEvent) {
  if press.button != 0 { return }
  if @is_holding { take_back() } else { desk.keep() }
  @grab = Grab { handle, pointer: press.id, stroke: Stroke(press, handle is :reading(_)) }
}

// The pointer may still be down, but it moves nothing more.
pub fn drop_hold() { @grab = none }

fn let_go() {
  drop_hold()
  desk.keep()
}

pub fn take_back() {
  drop_hold()
  desk.rub_out()
}

fn held_by(pointer: PointerEvent) -> Grab? {
  if @grab is some(held) and held.pointer == pointer.id { held } else { none }
}

// A hand may shake by this many pixels in a click of the mouse.
const shake = 3.0

// How far a handle has been dragged from where it was pressed, in the drawings' own units.
pub data Drag { handle: Handle, right: F64, down: F64, may_be_shaky_click: Bool }

// The chart or the gauge. Each handle in it calls `take_hold` for a press and `hold_page_still` for
// a finger's move. It also needs an `on.pointermove`, or the drag is lost outside the drawing.
pub view Drawing(height: F64, children: view(), on.drag: Drag, on.tap: Handle, ...svg) {
  fn move(pointer: PointerEvent) {
    held = held_by(pointer) else return
    if held.stroke.course != :drag { return }
    on.drag(Drag {
      handle: held.handle,
      right: held.stroke.right * width / pointer.width,
      down: held.stroke.down * width / pointer.width,
      may_be_shaky_click: not is_finger(pointer) and held.stroke.right.abs() < shake,
    })
  }

  fn lift(pointer: PointerEvent) {
    held = held_by(pointer) else return
    if held.stroke.course == :tap { on.tap(held.handle) }
    let_go()
  }

  <svg
    viewBox="0 0 {width} {height}"
    on.pointermove={move(event)}
    on.pointerup={lift(event)}
    on.pointercancel={take_back()}
    ...
  >
    children()
  </svg>
}

// A finger that drags a handle mustn't scroll too. CSS can't say that for a part of a drawing, so
// its moves are prevented.
pub fn hold_page_still(move: EventHandle) {
  if @grab is some(held) and held.stroke.holds_page_still() { event_of(move).prevent_default() }
}

// The browser moves a slider to a finger as it lands, and goes on moving it in a pinch. So a
// finger's figure is only passed on once it drags sideways, or lifts from a tap.
pub view Slider(figure: Int, on.slide: Int, ...input) {
  fn land(press: PointerEvent) {
    is_on_slider = 0.0 <= press.x <= press.width and 0.0 <= press.y <= press.height
    if is_finger(press) and is_on_slider { take_hold(:slider(target_of(press.handle)), press) }
  }

  // A touch that can't be prevented has landed on a page that's still scrolling.
  fn check_page_is_still(touch: EventHandle) {
    if not event_of(touch).cancelable { take_back() }
  }

  fn slide(slider: EventTarget, to: Int) {
    if not @touched.has(slider) { return on.slide(to) }
    if edit @grab is some(held) and held.handle == :slider(slider) { held.under_finger = to }
    if @course == :drag { on.slide(to) }
  }

  // A slider that has been held back may send no change, so letting go of it keeps it too.
  fn lift(slider: EventTarget) {
    if @grab is some(held) and held.handle == :slider(slider) and held.stroke.course != :scroll {
      if held.under_finger is some(to) { on.slide(to) }
    }

    let_go()
  }

  <input
    type="range"
    ...
    value={figure}
    on.pointerdown={land(event)}
    on.touchstart={check_page_is_still(event.handle)}
    on.input={slide(target_of(event.handle), value)}
    on.pointerup={lift(target_of(event.handle))}
    on.change={let_go()}
    on.keyup={let_go()}
    on.pointercancel={take_back()}
  />
}

fn event_of(handle: EventHandle) -> Event {
  browser.event_of(handle) else panic("its handler is still running")
}

fn target_of(handle: EventHandle) -> EventTarget {
  event_of(handle).target else panic("an event that's being handled has a target")
}
