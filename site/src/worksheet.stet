// The plan with its history. A change is first penciled in, as often as a drag calls for, and then
// either inked as one step or rubbed out.
import extra/undo
import ./plan { Plan }

pub type Worksheet {
  pub readonly inked: Plan,
  pub readonly penciled: Plan?,
  // What was inked before the latest change, undo or redo.
  replaced: Plan,
  history: undo.History<Plan>,
}
  claim @history.max_steps > 0

pub fn Worksheet.new(plan: Plan) -> Worksheet {
  Worksheet { inked: plan, penciled: none, replaced: plan, history: undo.History<Plan>.new() }
}

pub fn Worksheet.shown(self) -> Plan { @penciled else @inked }

// What to compare the shown plan with, to see what the latest change did.
pub fn Worksheet.former(self) -> Plan {
  if @penciled is none { @replaced } else { @inked }
}

pub fn Worksheet.pencil(edit self, plan: Plan) { @penciled = plan }

pub fn Worksheet.rub_out(edit self) { @penciled = none }

// Penciling that ends up where it began isn't a step.
pub fn Worksheet.ink(edit self) {
  claim @inked == old @shown() and @penciled is none
  claim if @inked == old @inked {
    identical(@history, old @history)
  } else {
    @can_undo() and not @can_redo()
  }

  plan = @penciled.take() else return
  if plan == @inked { return }
  @replaced = replace(edit @inked, plan)
  @history.record(@replaced)
}

pub fn Worksheet.can_undo(self) -> Bool { @history.can_undo() }

pub fn Worksheet.can_redo(self) -> Bool { @history.can_redo() }

pub fn Worksheet.undo(edit self) {
  @rub_out()
  if @can_undo() { @replaced = @inked }
  @history.undo(edit @inked)
}

pub fn Worksheet.redo(edit self) {
  @rub_out()
  if @can_redo() { @replaced = @inked }
  @history.redo(edit @inked)
}

// Undoing a change restores the whole plan, and so the times of every tow that it delayed.
pub proof fn undo_restores_every_tow(sheet: Worksheet, changed: Plan) {
  require changed != sheet.inked
  claim identical(changed_and_undone(sheet, changed).shown(), sheet.inked)
}

fn changed_and_undone(take sheet: Worksheet, changed: Plan) -> Worksheet {
  sheet.pencil(changed)
  sheet.ink()
  sheet.undo()
  sheet
}

// Undo and Redo take each other back, at any point in any history, and lose none of it.
pub proof fn undo_and_redo_cancel_out(sheet: Worksheet) {
  claim if sheet.can_undo() { is_at_same_step(redone(undone(sheet)), sheet) }
  claim if sheet.can_redo() { is_at_same_step(undone(redone(sheet)), sheet) }
}

spec fn is_at_same_step(one: Worksheet, other: Worksheet) -> Bool {
  identical(one.shown(), other.inked) and identical(one.history, other.history)
}

fn undone(take sheet: Worksheet) -> Worksheet {
  sheet.undo()
  sheet
}

fn redone(take sheet: Worksheet) -> Worksheet {
  sheet.redo()
  sheet
}
