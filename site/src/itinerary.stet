// The itinerary in a captain's orders: the trip in words, with a line for each place.
import fields
import ./passage { water_found }
import ./plan { Plan }
import ./traffic { tows_ahead }
import ./units { day_and_time, duration, feet }
import ./voyage { Call, Voyage }

pub data Entry { step: Int, mile: Int, place: Text, time: Text, order: Text }
pub Entry is fields.Fields

pub fn entries(plan: Plan, voyages: [Voyage], trip: Int) -> List<Entry> {
  calls = voyages[trip].calls
  List.filled_by(calls.size, step => Entry {
    step,
    mile: calls[step].place.mile,
    place: calls[step].place.title,
    time: day_and_time(calls[step].arrives),
    order: wait_order(plan, voyages, calls[step]) + place_order(plan, voyages[trip], trip, step),
  })
}

fn wait_order(plan: Plan, voyages: [Voyage], call: Call) -> Text {
  if call.wait() == 0 { return "" }
  "Wait {duration(call.wait())} for {plan.names_of(tows_ahead(voyages, call))}. "
}

fn place_order(plan: Plan, voyage: Voyage, trip: Int, step: Int) -> Text {
  (call, sailing) = (voyage.calls[step], voyage.sailing)
  done = day_and_time(call.leaves)
  match call.place.kind {
    :dock if step == sailing.loads_at => "Load, and cast off {done}."
    :dock if step == sailing.route.size - 1 => "Unload by {done}."
    :dock if step == 0 => "Leave empty, at {sailing.empty_pace} min a mile."
    :dock if step == sailing.loads_at - 1 => "End of the empty run."
    :dock => "Pass."
    :lock if sailing.locks_in_two_parts() => "Lock in two parts, out {done}."
    :lock => "Lock through, out {done}."
    :shoal => shoal_order(water_found(plan.forecast, call), plan.tow(trip).water_needed_at(call))
  }
}

fn shoal_order(found: Int, needed: Int) -> Text {
  if found < needed {
    return "AGROUND: {feet(found)} of water, {feet(needed - found)} short."
  }

  "Expect {feet(found)} of water, {feet(found - needed)} to spare."
}
