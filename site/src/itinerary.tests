import ./by_hand
import ./passage
import ./samples { varied_plan }

// The number of places on a trip's empty run.
fn run_size(plan: Plan, trip: Int) -> Int {
  if trip == 0 or plan.tows[trip - 1].boat != plan.tows[trip].boat { return 0 }
  apart = (Int(plan.booking_of(trip - 1).to) - Int(plan.booking_of(trip).from)).abs()
  if apart == 0 { 0 } else { apart + 1 }
}

fn entry_by_hand(plan: Plan, voyages: [Voyage], trip: Int, step: Int) -> Entry {
  calls = voyages[trip].calls
  call = calls[step]
  barges = plan.tow(trip).barges.size

  var order = ""
  if call.starts > call.arrives {
    order =
      "Wait {duration(call.starts - call.arrives)} for {by_hand.names_ahead(plan, voyages, call)}. "
  }

  run = run_size(plan, trip)
  if step == 0 and run > 0 {
    order.add(
      "Leave empty, at {if calls[1].place.mile > call.place.mile { 12 } else { 6 }} min a mile."
    )
  } else if step == run - 1 {
    order.add("End of the empty run.")
  } else if step == run {
    order.add("Load, and cast off {day_and_time(call.starts + 40 * barges)}.")
  } else if step == calls.size - 1 {
    order.add("Unload by {day_and_time(call.starts + 40 * barges)}.")
  } else if by_hand.water_found(plan, call) is some(water) {
    spare = water - if step < run { 21 } else { by_hand.water_needed(plan, trip) }
    if spare >= 0 {
      order.add("Expect {feet(water)} of water, {feet(spare)} to spare.")
    }

    if spare < 0 {
      order.add("AGROUND: {feet(water)} of water, {feet(-spare)} short.")
    }
  } else if not call.place.title.starts_with("Lock") {
    order.add("Pass.")
  } else if barges >= 7 {
    order.add("Lock in two parts, out {day_and_time(call.starts + 240)}.")
  } else {
    order.add("Lock through, out {day_and_time(call.starts + 90)}.")
  }

  Entry {
    step,
    mile: call.place.mile,
    place: call.place.title,
    time: day_and_time(call.arrives),
    order,
  }
}

test "any tow's itinerary has the times and depths that are worked out by hand" (
  seed: Int,
  choice: Size,
) {
  plan = varied_plan(seed)
  if plan.tows.is_empty() { return }
  trip = choice % plan.tows.size
  voyages = passage.voyages(plan)
  places = (Int(plan.booking_of(trip).from) - Int(plan.booking_of(trip).to)).abs()
    + 1
    + run_size(plan, trip)
  expect entries(plan, voyages, trip)
    == List.filled_by(places, step => entry_by_hand(plan, voyages, trip, step))
}
