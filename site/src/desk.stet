// The page's state: the plan, and all that's worked out from it.
import ./first_draft { first_draft }
import ./passage

pub var plan = first_draft()
pub live voyages = passage.voyages(@plan)
