// The page's state: the plan, and all that's worked out from it.
import storage
import ./first_draft { first_draft }
import ./fleet { Boat }
import ./heaviest { safe_draft }
import ./passage
import ./plan { Plan }
import ./remarks { remarks_on }
import ./stroke { Course, Stroke }
import ./tow { Identity }
import ./worksheet { Worksheet }

// Only :unsent outlasts a crash. A plan that an earlier version left in :local is used until
// something has been saved there.
live saved =
  storage.slot("plan", first_draft(), area: :unsent, on.outside_change: follow_other_tab())

live earlier = storage.slot("plan", first_draft())
live has_saved = @saved.found is not none or @saved.is_unreadable
live stored = if @has_saved { @saved.value } else { @earlier.value }

var sheet = Worksheet(@stored)

pub live current = @sheet.shown()
pub live voyages = passage.voyages(@current)
pub live former = @sheet.former()
pub live former_voyages = passage.voyages(@former)
pub live numbered_remarks = remarks_on(@current, @voyages)
pub live is_save_unreadable = if @has_saved { @saved.is_unreadable } else { @earlier.is_unreadable }
pub live can_undo = @sheet.can_undo()
pub live can_redo = @sheet.can_redo()

// The sheet opens on the tow that has the most to show. If the chosen trip goes, its boat's first
// is selected in its place, and nothing is if she's idle.
pub var selected_boat = Boat.egret
var chosen: Identity? = identity_of(@current.trips_of(@selected_boat).first())
live her_trips = @current.trips_of(@selected_boat)

pub live selected: Int? =
  @her_trips.first_where(trip => identity_of(trip) == @chosen) else @her_trips.first()

// What a pointer has pressed, and where it has gone since.
pub type Handle = departure(trip: Int) | reading(midnight: Int) | slider
pub data Grab { handle: Handle, pointer: Int, stroke: Stroke }

var grab: Grab? = none
pub live course: Course? = @grab?.stroke.course

fn identity_of(trip: Int?) -> Identity? { @current.tow(try trip).identity() }

pub fn select(trip: Int) {
  @selected_boat = @current.tow(trip).boat
  @chosen = identity_of(trip)
}

pub fn select_boat(boat: Boat) {
  if boat == @selected_boat { return }
  @selected_boat = boat
  @chosen = identity_of(@her_trips.first())
}

// The deepest that a trip's barges may sit.
pub fn draft_limit(trip: Int) -> Int { safe_draft(@voyages[trip], @current.forecast) }

// If the selected trip changes boats, it stays selected under its new one.
fn follow_selected(revise_sheet: fn()) {
  was_selected = identity_of(@selected)
  revise_sheet()
  trip = @current.find_trip(was_selected else return) else return
  if @current.tow(trip).boat != @selected_boat { select(trip) }
}

// Shows a change without keeping it. Each call starts again from the plan as it was last kept.
pub fn preview(make_change: fn(edit Plan)) {
  var changed = copy @sheet.inked
  make_change(edit changed)
  follow_selected(() => @sheet.pencil(changed))
}

pub fn keep() {
  @grab = none
  @sheet.ink()
  save()
}

pub fn cancel() {
  @grab = none
  @sheet.rub_out()
}

pub fn change(make_change: fn(edit Plan)) {
  preview(make_change)
  keep()
}

// A typed figure is entered as a finger starts to drag, so it mustn't loosen that finger's hold.
pub fn enter_figure(make_change: fn(edit Plan)) {
  held = copy @grab
  change(make_change)
  @grab = held
}

// In the middle of a drag, it's the drag that's taken back.
pub fn undo() {
  if @grab is none and @sheet.shown() == @sheet.inked { follow_selected(() => @sheet.undo()) }
  cancel()
  save()
}

pub fn redo() {
  cancel()
  follow_selected(() => @sheet.redo())
  save()
}

pub fn start_over() { change(plan => plan = first_draft()) }

fn save() {
  if @sheet.inked != @stored { @saved.set(@sheet.inked) }
}

// The history goes too, or Undo would erase the other tab's work.
fn follow_other_tab() {
  @grab = none
  follow_selected(() => @sheet = Worksheet(@stored))
}

// A tab that's frozen in the background doesn't hear the others save.
task catch_up {
  loop {
    await Window.wait_for(["visibilitychange"])
    @saved.read_again()
  }
}

pub fn take_hold(handle: Handle, press: PointerEvent) {
  if press.button != 0 { return }
  if @grab is none { keep() } else { cancel() }
  @grab = Grab { handle, pointer: press.id, stroke: Stroke(press, handle is :reading(_)) }
}

pub fn follow(pointer: Int, x: F64, y: F64) {
  if edit @grab is some(held) and held.pointer == pointer { held.stroke.follow(x, y) }
}

fn held_by(pointer: PointerEvent) -> Grab? {
  if @grab is some(held) and held.pointer == pointer.id { held } else { none }
}

pub fn dragged_by(pointer: PointerEvent) -> Grab? {
  if @course == :drag { held_by(pointer) } else { none }
}

pub fn tapped_by(pointer: PointerEvent) -> Handle? {
  if @course == :tap { held_by(pointer)?.handle } else { none }
}

pub fn let_go(pointer: PointerEvent) {
  if held_by(pointer) is not none { keep() }
}

pub fn holds_page_still() -> Bool { @grab is some(held) and held.stroke.holds_page_still() }
