// A tow's trip in words, a line for each place, as its captain is given it.
import fields
import ./fleet { Boat, list_of_boats }
import ./passage { boats_ahead, water_found }
import ./plan { Plan }
import ./units { day_and_time, duration, feet }
import ./voyage { Call, Voyage }

pub data Entry { mile: Int, place: Text, time: Text, order: Text }
pub Entry is fields.Fields

pub fn entries(plan: Plan, voyages: [Voyage], boat: Boat) -> List<Entry> {
  voyages[Int(boat)].calls.map(call => Entry {
    mile: call.place.mile,
    place: call.place.title,
    time: day_and_time(call.arrives),
    order: wait_order(voyages, call) + place_order(plan, boat, call),
  })
}

fn wait_order(voyages: [Voyage], call: Call) -> Text {
  if call.wait() == 0 { return "" }
  "Wait {duration(call.wait())} for {list_of_boats(boats_ahead(voyages, call))}. "
}

fn place_order(plan: Plan, boat: Boat, call: Call) -> Text {
  tow = plan.tow(boat)
  done = day_and_time(call.leaves)
  match call.place.kind {
    :dock if call.place == boat.booking.from => "Load, and cast off {done}."
    :dock if call.place == boat.booking.to => "Unload by {done}."
    :dock => "Pass."
    :lock if tow.sailing().locks_in_two_parts() => "Lock in two parts, out {done}."
    :lock => "Lock through, out {done}."
    :shoal => shoal_order(water_found(plan.forecast, call), tow.water_needed())
  }
}

fn shoal_order(found: Int, needed: Int) -> Text {
  if found < needed {
    return "AGROUND: {feet(found)} of water, {feet(needed - found)} short."
  }

  "Expect {feet(found)} of water, {feet(found - needed)} to spare."
}
