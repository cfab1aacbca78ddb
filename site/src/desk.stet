// The plan that's on the sheet, all that's worked out from it, and the ways that it's changed.
import ./gestures
import ./heaviest { safe_draft }
import ./passage
import ./plan { Plan, first_draft }
import ./remarks { remarks_on }
import ./saving
import ./selection
import ./worksheet { Worksheet }

var sheet = Worksheet(saving.stored)

pub live current = @sheet.shown()
pub live voyages = passage.voyages(@current)
pub live former = @sheet.former()
pub live former_voyages = passage.voyages(@former)
pub live numbered_remarks = remarks_on(@current, @voyages)
pub live can_undo = @sheet.can_undo()
pub live can_redo = @sheet.can_redo()

// The deepest that a trip's barges may sit.
pub fn draft_limit(trip: Int) -> Int { safe_draft(@voyages[trip], @current.forecast) }

// Shows a change without keeping it. Each call starts again from the plan as it was last kept.
pub fn preview(make_change: fn(edit Plan)) {
  var changed = copy @sheet.inked
  make_change(edit changed)
  selection.follow_through(() => @sheet.pencil(changed))
}

// Saves what's being previewed, as one step of Undo.
pub fn keep() {
  @sheet.ink()
  saving.save(@sheet.inked)
}

pub fn rub_out() { @sheet.rub_out() }

// A change takes the place of any drag that's under way.
pub fn change(make_change: fn(edit Plan)) {
  gestures.drop_hold()
  preview(make_change)
  keep()
}

// A typed figure is entered as a finger starts to drag, so this change leaves that finger its hold.
pub fn enter_figure(make_change: fn(edit Plan)) {
  preview(make_change)
  keep()
}

// In the middle of a drag, it's the drag that's taken back.
pub fn undo() {
  is_mid_drag = gestures.is_holding or @sheet.shown() != @sheet.inked
  if not is_mid_drag { selection.follow_through(() => @sheet.undo()) }
  gestures.take_back()
  saving.save(@sheet.inked)
}

pub fn redo() {
  gestures.take_back()
  selection.follow_through(() => @sheet.redo())
  saving.save(@sheet.inked)
}

pub fn start_over() { change(plan => plan = first_draft()) }

// The history goes too, or Undo would erase the other tab's work.
pub fn follow_other_tab() {
  gestures.drop_hold()
  selection.follow_through(() => @sheet = Worksheet(saving.stored))
}
