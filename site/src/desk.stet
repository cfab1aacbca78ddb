// The page's state: the plan, and all that's worked out from it.
import ./first_draft { first_draft }
import ./fleet { Boat }
import ./passage
import ./remarks { remarks_on }

pub var plan = first_draft()
pub live voyages = passage.voyages(@plan)
pub live numbered_remarks = remarks_on(@plan, @voyages)

// The sheet opens on the tow that has the most to show.
pub var selected = Boat.egret
pub live tow = @plan.tow(@selected)
pub live voyage = @voyages[Int(@selected)]

pub fn select(boat: Boat) { @selected = boat }
