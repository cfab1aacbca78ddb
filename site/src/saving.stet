// The plan as the browser keeps it, which all of its tabs share.
import storage
import ./desk
import ./plan { Plan, first_draft }

// Only :unsent outlasts a crash. A plan that an earlier version left in :local is used until
// something has been saved there.
live saved =
  storage.slot("plan", first_draft(), area: :unsent, on.outside_change: desk.follow_other_tab())

live earlier = storage.slot("plan", first_draft())
live has_saved = @saved.found is not none or @saved.is_unreadable

pub live stored = if @has_saved { @saved.value } else { @earlier.value }
pub live is_unreadable = if @has_saved { @saved.is_unreadable } else { @earlier.is_unreadable }

pub fn save(plan: Plan) {
  if plan != @stored { @saved.set(plan) }
}

// A tab that's frozen in the background doesn't hear the others save.
task catch_up {
  loop {
    await Window.wait_for(["visibilitychange"])
    @saved.read_again()
  }
}
