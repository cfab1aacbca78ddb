// The numbered remarks, which say all that's wrong with a plan.
import ./fleet { Boat, Booking, list_of_boats }
import ./passage { boats_ahead, groundings, water_found }
import ./plan { Plan }
import ./river { Place }
import ./units { day_and_time, duration, feet, tonnage }
import ./voyage { Voyage }

pub table Trouble                           | title: Str {
  aground(found: Int, needed: Int)          | "Aground"
  berth_busy(wait: Int, behind: List<Boat>) | "Berth busy"
  late                                      | "Late"
  left_ashore(tons: Int)                    | "Left ashore"
}

pub data Remark { boat: Boat, place: Place, time: Int, trouble: Trouble }

// The remarks are in the order that they would happen.
pub fn remarks_on(plan: Plan, voyages: [Voyage]) -> List<Remark> {
  on_trips = Boat.all.flat_map(boat => trip_remarks(plan, voyages, boat))
  on_cargo = Booking.all.filter_map(booking => shortfall(plan, voyages, booking))
  (on_trips + on_cargo).sorted_by(remark => remark.time)
}

fn trip_remarks(plan: Plan, voyages: [Voyage], boat: Boat) -> List<Remark> {
  tow = plan.tow(boat)
  voyage = voyages[Int(boat)]
  var found = List<Remark>()
  for call in groundings(tow, voyage, plan.forecast) {
    trouble = Trouble.aground(water_found(plan.forecast, call), tow.water_needed())
    found.push(Remark { boat, place: call.place, time: call.arrives, trouble })
  }

  for call in voyage.calls {
    if call.place.kind != :dock or call.wait() == 0 { continue }
    trouble = Trouble.berth_busy(call.wait(), boats_ahead(voyages, call))
    found.push(Remark { boat, place: call.place, time: call.arrives, trouble })
  }

  if voyage.unloaded() > boat.booking.due {
    found.push(Remark { boat, place: boat.booking.to, time: voyage.unloaded(), trouble: :late })
  }

  found
}

// Cargo is left behind when the last of its booking's tows casts off.
fn shortfall(plan: Plan, voyages: [Voyage], booking: Booking) -> Remark? {
  if plan.ashore(booking) == 0 { return none }
  boat = try booking.boats().max_by(it => voyages[Int(it)].casts_off())
  time = voyages[Int(boat)].casts_off()
  Remark { boat, place: booking.from, time, trouble: :left_ashore(plan.ashore(booking)) }
}

pub fn Remark.sentence(self) -> Text {
  (name, where_at, when) = (@boat.title, @place.title, day_and_time(@time))
  match @trouble {
    :aground(found, needed) =>
      "{name} reaches {where_at} {when}, needs {feet(needed)} and finds {feet(found)}."
    :berth_busy(wait, behind) =>
      "{name} waits {duration(wait)} at {where_at} from {when}, behind {list_of_boats(behind)}."
    :late => "{name} is unloaded at {where_at} {when}, {duration(@time - @boat.booking.due)} after she’s due."
    :left_ashore(tons) =>
      "{tonnage(tons)} of {@boat.booking.cargo()} is still at {where_at} when {name} sails."
  }
}
