// A tow's trip in words, a line for each place, as its captain is given it.
import fields
import ./passage { water_found }
import ./plan { Plan }
import ./traffic { tows_ahead }
import ./units { day_and_time, duration, feet }
import ./voyage { Call, Voyage }

pub data Entry { mile: Int, place: Text, time: Text, order: Text }
pub Entry is fields.Fields

pub fn entries(plan: Plan, voyages: [Voyage], trip: Int) -> List<Entry> {
  voyages[trip].calls.map(call => Entry {
    mile: call.place.mile,
    place: call.place.title,
    time: day_and_time(call.arrives),
    order: wait_order(plan, voyages, call) + place_order(plan, voyages[trip], trip, call),
  })
}

fn wait_order(plan: Plan, voyages: [Voyage], call: Call) -> Text {
  if call.wait() == 0 { return "" }
  "Wait {duration(call.wait())} for {plan.names_of(tows_ahead(voyages, call))}. "
}

fn place_order(plan: Plan, voyage: Voyage, trip: Int, call: Call) -> Text {
  tow = plan.tow(trip)
  done = day_and_time(call.leaves)
  match call.place.kind {
    :dock if call.place == plan.booking_of(trip).from => "Load, and cast off {done}."
    :dock if call.place == plan.booking_of(trip).to => "Unload by {done}."
    :dock => "Pass."
    :lock if voyage.sailing.locks_in_two_parts() => "Lock in two parts, out {done}."
    :lock => "Lock through, out {done}."
    :shoal => shoal_order(water_found(plan.forecast, call), tow.water_needed())
  }
}

fn shoal_order(found: Int, needed: Int) -> Text {
  if found < needed {
    return "AGROUND: {feet(found)} of water, {feet(needed - found)} short."
  }

  "Expect {feet(found)} of water, {feet(found - needed)} to spare."
}
