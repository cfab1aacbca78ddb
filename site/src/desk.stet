// The page's state: the plan, and all that's worked out from it.
import ./first_draft { first_draft }
import ./heaviest { safe_draft }
import ./passage
import ./plan { Plan }
import ./remarks { remarks_on }
import ./saving
import ./selection
import ./stroke { Course, Stroke }
import ./worksheet { Worksheet }

var sheet = Worksheet(saving.stored)

pub live current = @sheet.shown()
pub live voyages = passage.voyages(@current)
pub live former = @sheet.former()
pub live former_voyages = passage.voyages(@former)
pub live numbered_remarks = remarks_on(@current, @voyages)
pub live can_undo = @sheet.can_undo()
pub live can_redo = @sheet.can_redo()

// What a pointer has pressed, and where it has gone since.
pub type Handle = departure(trip: Int) | reading(midnight: Int) | slider
pub data Grab { handle: Handle, pointer: Int, stroke: Stroke }

var grab: Grab? = none
pub live course: Course? = @grab?.stroke.course

// The deepest that a trip's barges may sit.
pub fn draft_limit(trip: Int) -> Int { safe_draft(@voyages[trip], @current.forecast) }

// Shows a change without keeping it. Each call starts again from the plan as it was last kept.
pub fn preview(make_change: fn(edit Plan)) {
  var changed = copy @sheet.inked
  make_change(edit changed)
  selection.follow_through(() => @sheet.pencil(changed))
}

pub fn keep() {
  @grab = none
  @sheet.ink()
  saving.save(@sheet.inked)
}

pub fn cancel() {
  @grab = none
  @sheet.rub_out()
}

pub fn change(make_change: fn(edit Plan)) {
  preview(make_change)
  keep()
}

// A typed figure is entered as a finger starts to drag, so it mustn't loosen that finger's hold.
pub fn enter_figure(make_change: fn(edit Plan)) {
  held = copy @grab
  change(make_change)
  @grab = held
}

// In the middle of a drag, it's the drag that's taken back.
pub fn undo() {
  if @grab is none and @sheet.shown() == @sheet.inked {
    selection.follow_through(() => @sheet.undo())
  }

  cancel()
  saving.save(@sheet.inked)
}

pub fn redo() {
  cancel()
  selection.follow_through(() => @sheet.redo())
  saving.save(@sheet.inked)
}

pub fn start_over() { change(plan => plan = first_draft()) }

// The history goes too, or Undo would erase the other tab's work.
pub fn follow_other_tab() {
  @grab = none
  selection.follow_through(() => @sheet = Worksheet(saving.stored))
}

pub fn take_hold(handle: Handle, press: PointerEvent) {
  if press.button != 0 { return }
  if @grab is none { keep() } else { cancel() }
  @grab = Grab { handle, pointer: press.id, stroke: Stroke(press, handle is :reading(_)) }
}

pub fn follow(pointer: Int, x: F64, y: F64) {
  if edit @grab is some(held) and held.pointer == pointer { held.stroke.follow(x, y) }
}

fn held_by(pointer: PointerEvent) -> Grab? {
  if @grab is some(held) and held.pointer == pointer.id { held } else { none }
}

pub fn dragged_by(pointer: PointerEvent) -> Grab? {
  if @course == :drag { held_by(pointer) } else { none }
}

pub fn tapped_by(pointer: PointerEvent) -> Handle? {
  if @course == :tap { held_by(pointer)?.handle } else { none }
}

pub fn let_go(pointer: PointerEvent) {
  if held_by(pointer) is not none { keep() }
}

pub fn holds_page_still() -> Bool { @grab is some(held) and held.stroke.holds_page_still() }
