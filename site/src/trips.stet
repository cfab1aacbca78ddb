// When a boat that has other trips to make first could leave on this one.
import ./bookings { BookingId }
import ./fleet { Boat }
import ./passage { voyages }
import ./plan { Plan }
import ./tow { departure_step }
import ./voyage { leaves_time_to_run, time_runs_forward }

// The first half hour by which she could be there and loaded, given a free berth. Nothing about the
// trip's own departure or load can change that, since they only act once she's there.
pub fn earliest_departure(plan: Plan, trip: Int) -> Int {
  if not plan.follows(trip) { return plan.tow(trip).boat.ready }
  voyage = voyages(plan)[trip]
  (voyage.at_dock() + voyage.sailing.berth_minutes()).ceil_div(departure_step) * departure_step
}

// Adds an empty trip after the boat's others, as early as she can make it, but within the week.
pub fn add_trip(edit plan: Plan, boat: Boat, id: BookingId) {
  trip = plan.append_trip(boat, id) else return
  plan.depart(trip, earliest_departure(plan, trip))
}

// A boat is never in two places. Wherever she is on one trip, she has left it in time to run to
// wherever she is on a later one, so none starts loading until those before it are unloaded.
pub proof fn never_in_two_places(plan: Plan, sooner: Int, later: Int, step: Int, later_step: Int) {
  spec all = voyages(plan)

  require 0 <= sooner < later < plan.tows.size and plan.tow(sooner).boat == plan.tow(later).boat
  require 0 <= step < all[sooner].calls.size and 0 <= later_step < all[later].calls.size

  claim leaves_time_to_run(all[sooner].calls[step], all[later].calls[later_step])

  decreases later

  last = all[later - 1].calls.size - 1
  prove plan.follows(later)
  prove leaves_time_to_run(all[later - 1].calls[last], all[later].calls[0])
  if later_step > 0 { time_runs_forward(all[later], 0, later_step) }
  if sooner < later - 1 {
    never_in_two_places(plan, sooner, later - 1, step, last)
  } else if step < last {
    time_runs_forward(all[sooner], step, last)
  }
}
