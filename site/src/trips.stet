// When a boat that has other trips to make first could leave on this one.
import ./bookings { BookingId }
import ./fleet { Boat }
import ./passage { voyages }
import ./plan { Plan }
import ./tow { departure_step }

// The first half hour by which she could be there and loaded, given a free berth. Nothing about the
// trip's own departure or load can change that, since they only act once she's there.
pub fn earliest_departure(plan: Plan, trip: Int) -> Int {
  if not plan.follows(trip) { return plan.tow(trip).boat.ready }
  voyage = voyages(plan)[trip]
  (voyage.at_dock() + voyage.sailing.berth_minutes()).ceil_div(departure_step) * departure_step
}

// Adds an empty trip after the boat's others, as early as she can make it, but within the week.
pub fn add_trip(edit plan: Plan, boat: Boat, id: BookingId) {
  trip = plan.append_trip(boat, id) else return
  plan.depart(trip, earliest_departure(plan, trip))
}
