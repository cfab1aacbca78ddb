// The boat that the panel shows, and which of her trips is selected.
import ./desk
import ./fleet { Boat }
import ./plan { Plan }
import ./saving
import ./tow { Identity }

// The sheet opens on the tow that has the most to show.
pub var boat = Boat.egret
var chosen = first_trip_of(@boat, saving.stored)
live her_trips = desk.current.trips_of(@boat)

// If the chosen trip goes, its boat's first is selected in its place, and nothing is if she's idle.
pub live trip: Int? =
  @her_trips.first_where(it => identity_of(it) == @chosen) else @her_trips.first()

fn identity_of(trip: Int) -> Identity { desk.current.tow(trip).identity() }

fn first_trip_of(boat: Boat, plan: Plan) -> Identity? {
  plan.tow(try plan.trips_of(boat).first()).identity()
}

pub fn select(trip: Int) {
  @boat = desk.current.tow(trip).boat
  @chosen = identity_of(trip)
}

pub fn select_boat(boat: Boat) {
  if boat == @boat { return }
  @boat = boat
  @chosen = first_trip_of(boat, desk.current)
}

// If the selected trip changes boats, it stays selected under its new one.
pub fn follow_through(change_plan: fn()) {
  was_selected = @trip.map(identity_of)
  change_plan()
  moved = desk.current.find_trip(was_selected else return) else return
  if desk.current.tow(moved).boat != @boat { select(moved) }
}
