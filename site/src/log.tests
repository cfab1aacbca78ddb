import ./by_hand
import ./passage
import ./samples { sample_plan }

fn entry_by_hand(plan: Plan, voyages: [Voyage], trip: Int, step: Int) -> Entry {
  calls = voyages[trip].calls
  call = calls[step]
  barges = plan.tow(trip).barges.size

  var order = ""
  if call.starts > call.arrives {
    order =
      "Wait {duration(call.starts - call.arrives)} for {by_hand.names_ahead(plan, voyages, call)}. "
  }

  if step == 0 {
    order.add("Load, and cast off {day_and_time(call.starts + 40 * barges)}.")
  } else if step == calls.size - 1 {
    order.add("Unload by {day_and_time(call.starts + 40 * barges)}.")
  } else if by_hand.water_found(plan, call) is some(water) {
    spare = water - by_hand.water_needed(plan, trip)
    if spare >= 0 {
      order.add("Expect {feet(water)} of water, {feet(spare)} to spare.")
    }

    if spare < 0 {
      order.add("AGROUND: {feet(water)} of water, {feet(-spare)} short.")
    }
  } else if not call.place.title.starts_with("Lock") {
    order.add("Pass.")
  } else if barges >= 7 {
    order.add("Lock in two parts, out {day_and_time(call.starts + 240)}.")
  } else {
    order.add("Lock through, out {day_and_time(call.starts + 90)}.")
  }

  Entry { mile: call.place.mile, place: call.place.title, time: day_and_time(call.arrives), order }
}

test "any tow's itinerary has the times and depths that are worked out by hand" (
  seed: Int,
  choice: Size,
) {
  plan = sample_plan(seed)
  trip = choice % plan.tows.size
  voyages = passage.voyages(plan)
  places = (Int(plan.booking_of(trip).from) - Int(plan.booking_of(trip).to)).abs() + 1
  expect entries(plan, voyages, trip)
    == List.filled_by(places, step => entry_by_hand(plan, voyages, trip, step))
}
