// The numbered remarks, which say all that's wrong with a plan.
import ./barges { squat }
import ./fleet { Boat, Booking, list_of_boats }
import ./passage { boats_ahead, groundings, grounds_at, is_aground, touches_bottom, water_found }
import ./plan { Plan }
import ./river { Place }
import ./units { day_and_time, duration, feet, tonnage }
import ./voyage { Call, Voyage }

pub table Trouble                           | title: Str {
  aground(found: Int, needed: Int)          | "Aground"
  berth_busy(wait: Int, behind: List<Boat>) | "Berth busy"
  late                                      | "Late"
  left_ashore(tons: Int)                    | "Left ashore"
}

pub data Remark { boat: Boat, place: Place, time: Int, trouble: Trouble }

// The remarks are in the order that they would happen.
pub fn remarks_on(plan: Plan, voyages: [Voyage]) -> List<Remark> {
  require voyages.size == Boat.all.size
  claim every i in 1..result.size { result[i - 1].time <= result[i].time }
  claim every remark in result { is_true(remark, plan, voyages[Int(remark.boat)]) }
  claim every boat in Boat.all { tell_of_trip(result, plan, boat, voyages[Int(boat)]) }
  claim every booking in Booking.all { tell_of_cargo(result, plan, booking) }

  on_trips = Boat.all.flat_map(boat => trip_remarks(plan, voyages, boat))
  on_cargo = Booking.all.filter_map(booking => shortfall(plan, voyages, booking))
  prove every remark in on_trips { is_true(remark, plan, voyages[Int(remark.boat)]) }
  spec of_trips = on_trips
  spec of_cargo = on_cargo
  in_order = (on_trips + on_cargo).sorted_by(remark => remark.time)
  prove every remark in of_trips { in_order.has(remark) }
  prove every boat in Boat.all { tell_of_trip(in_order, plan, boat, voyages[Int(boat)]) } by {
    spec own = trip_remarks(plan, voyages, boat)
    more_remarks_tell_as_much(own, in_order, plan, boat, voyages[Int(boat)])
  }

  prove every booking in Booking.all { tell_of_cargo(in_order, plan, booking) } by {
    prove if shortfall(plan, voyages, booking) is some(remark) { of_cargo.has(remark) }
  }

  in_order
}

fn trip_remarks(plan: Plan, voyages: [Voyage], boat: Boat) -> List<Remark> {
  claim every remark in result {
    remark.boat == boat and is_true(remark, plan, voyages[Int(boat)])
  }

  claim tell_of_trip(result, plan, boat, voyages[Int(boat)])

  tow = plan.tow(boat)
  voyage = voyages[Int(boat)]
  var found = List<Remark>()
  aground = groundings(tow, voyage, plan.forecast)
  for i, call in aground {
    invariant tell_of_groundings(found, plan, boat, aground[..i])

    trouble = Trouble.aground(water_found(plan.forecast, call), tow.water_needed())
    found.push(Remark { boat, place: call.place, time: call.arrives, trouble })
  }

  for i, call in voyage.calls {
    invariant tell_of_groundings(found, plan, boat, voyage.calls)
    invariant tell_of_berths(found, boat, voyage.calls[..i])

    if call.place.kind != :dock or call.wait() == 0 { continue }
    trouble = Trouble.berth_busy(call.wait(), boats_ahead(voyages, call))
    found.push(Remark { boat, place: call.place, time: call.arrives, trouble })
  }

  if voyage.unloaded() > boat.booking.due {
    found.push(Remark { boat, place: boat.booking.to, time: voyage.unloaded(), trouble: :late })
  }

  found
}

// Cargo is left behind when the last of its booking's tows casts off.
fn shortfall(plan: Plan, voyages: [Voyage], booking: Booking) -> Remark? {
  claim match result {
    none => plan.loaded(booking) == booking.tons
    some(remark) => remark.boat.booking == booking
      and remark.trouble is :left_ashore(_)
      and is_true(remark, plan, voyages[Int(remark.boat)])
  }

  if plan.ashore(booking) == 0 { return none }
  boat = try booking.boats().max_by(it => voyages[Int(it)].casts_off())
  time = voyages[Int(boat)].casts_off()
  Remark { boat, place: booking.from, time, trouble: :left_ashore(plan.ashore(booking)) }
}

// The sheet's remarks on groundings, and no others.
pub fn groundings_in(plan: Plan) -> List<Remark> {
  spec all = passage.voyages(plan)
  claim every it in result {
    it.trouble is :aground(_, _) and grounds_at(plan, it.boat, it.place, it.time)
  }

  claim every boat: Boat { tell_of_groundings(result, plan, boat, all[Int(boat)].calls) }
  claim every boat: Boat {
    every shoal: Place {
      mention(result, boat, shoal) == is_aground(plan, boat, shoal)
    }
  }

  remarks = remarks_on(plan, passage.voyages(plan))
  aground = remarks.filter(remark => remark.trouble is :aground(_, _))
  prove every boat: Boat {
    tell_of_groundings(aground, plan, boat, all[Int(boat)].calls)
  } by {
    prove tell_of_groundings(remarks, plan, boat, all[Int(boat)].calls)
  }

  aground
}

pub spec fn mention(remarks: [Remark], boat: Boat, place: Place) -> Bool {
  any it in remarks { it.boat == boat and it.place == place }
}

// Other times or figures don't make a remark new. Nor does another tow's name on the same pile of
// cargo, since that only says which of them sails last.
pub fn Remark.is_new(self, present: [Remark]) -> Bool {
  claim result == every other in present {
    match (@trouble, other.trouble) {
      (:left_ashore(_), :left_ashore(_)) => other.boat.booking != @boat.booking
      (:aground(_, _), :aground(_, _)) | (:berth_busy(_, _), :berth_busy(_, _)) | (:late, :late) =>
        other.boat != @boat or other.place != @place
      else => true
    }
  }

  not present.any(other => @is_same_matter(other))
}

fn Remark.is_same_matter(self, other: Remark) -> Bool {
  is_same_call = other.boat == @boat and other.place == @place
  match @trouble {
    :aground(_, _) => other.trouble is :aground(_, _) and is_same_call
    :berth_busy(_, _) => other.trouble is :berth_busy(_, _) and is_same_call
    :late => other.trouble is :late and is_same_call
    :left_ashore(_) => other.trouble is :left_ashore(_) and other.boat.booking == @boat.booking
  }
}

pub fn Remark.sentence(self) -> Text {
  (name, where_at, when) = (@boat.title, @place.title, day_and_time(@time))
  match @trouble {
    :aground(found, needed) =>
      "{name} reaches {where_at} {when}, needs {feet(needed)} and finds {feet(found)}."
    :berth_busy(wait, behind) =>
      "{name} waits {duration(wait)} at {where_at} from {when}, behind {list_of_boats(behind)}."
    :late => "{name} is unloaded at {where_at} {when}, {duration(@time - @boat.booking.due)} after she’s due."
    :left_ashore(tons) =>
      "{tonnage(tons)} of {@boat.booking.cargo()} is still at {where_at} when {name} sails."
  }
}

// What a remark tells of really happens, at that place and time and with those figures.
spec fn is_true(remark: Remark, plan: Plan, voyage: Voyage) -> Bool {
  (tow, booking) = (plan.tow(remark.boat), remark.boat.booking)
  match remark.trouble {
    :aground(found, needed) => found == plan.forecast.depth(remark.place, remark.time)
      and needed == tow.draft() + squat
      and any call in voyage.calls {
        remark.is_at(call) and touches_bottom(tow, call, plan.forecast)
      }
    :berth_busy(wait, _) => any call in voyage.calls {
      remark.is_at(call) and waits_for_berth(call) and call.arrives + wait == call.starts
    }
    :late => remark.place == booking.to
      and remark.time == voyage.calls.last()?.leaves
      and remark.time > booking.due
    :left_ashore(tons) => remark.place == booking.from
      and remark.time == voyage.calls.first()?.leaves
      and tons > 0
      and plan.loaded(booking) + tons == booking.tons
  }
}

// Each grounding, each wait for a berth and a late delivery has a remark of its own.
spec fn tell_of_trip(remarks: [Remark], plan: Plan, boat: Boat, voyage: Voyage) -> Bool {
  tell_of_groundings(remarks, plan, boat, voyage.calls)
    and tell_of_berths(remarks, boat, voyage.calls)
    and tell_of_lateness(remarks, boat, voyage.calls)
}

spec fn tell_of_groundings(remarks: [Remark], plan: Plan, boat: Boat, calls: [Call]) -> Bool {
  every call in calls {
    if touches_bottom(plan.tow(boat), call, plan.forecast) {
      any it in remarks {
        it.boat == boat and it.is_at(call) and it.trouble is :aground(_, _)
      }
    }
  }
}

spec fn tell_of_berths(remarks: [Remark], boat: Boat, calls: [Call]) -> Bool {
  every call in calls {
    if waits_for_berth(call) {
      any it in remarks {
        it.boat == boat and it.is_at(call) and it.trouble is :berth_busy(_, _)
      }
    }
  }
}

spec fn tell_of_lateness(remarks: [Remark], boat: Boat, calls: [Call]) -> Bool {
  last = calls.last() else return true
  last.leaves <= boat.booking.due or any it in remarks { it.boat == boat and it.trouble is :late }
}

spec fn tell_of_cargo(remarks: [Remark], plan: Plan, booking: Booking) -> Bool {
  plan.loaded(booking) == booking.tons
    or any it in remarks { it.boat.booking == booking and it.trouble is :left_ashore(_) }
}

proof fn more_remarks_tell_as_much(
  few: [Remark],
  more: [Remark],
  plan: Plan,
  boat: Boat,
  voyage: Voyage,
) {
  require tell_of_trip(few, plan, boat, voyage) and every remark in few { more.has(remark) }
  claim tell_of_trip(more, plan, boat, voyage)
}

spec fn Remark.is_at(self, call: Call) -> Bool { @place == call.place and @time == call.arrives }

spec fn waits_for_berth(call: Call) -> Bool {
  call.place.kind == :dock and call.arrives < call.starts
}

// The sheet says "Cleared to sail" when it has no remarks, and that's exactly when all is well.
pub proof fn cleared_to_sail(plan: Plan) {
  spec voyages = passage.voyages(plan)
  claim if remarks_on(plan, voyages) returns remarks {
    remarks.is_empty() == is_all_well(plan, voyages)
  }

  if remarks_on(plan, voyages) returns remarks and remarks.size > 0 {
    a_true_remark_means_trouble(remarks[0], plan, voyages)
  }
}

spec fn is_all_well(plan: Plan, voyages: [Voyage]) -> Bool {
  (every booking in Booking.all { plan.loaded(booking) == booking.tons })
    and every boat in Boat.all { gets_through(plan, boat, voyages[Int(boat)].calls) }
}

spec fn gets_through(plan: Plan, boat: Boat, calls: [Call]) -> Bool {
  (every call in calls { not touches_bottom(plan.tow(boat), call, plan.forecast) })
    and (every call in calls { not waits_for_berth(call) })
    and if calls.last() is some(last) { last.leaves <= boat.booking.due }
}

proof fn a_true_remark_means_trouble(remark: Remark, plan: Plan, voyages: [Voyage]) {
  require voyages.size == Boat.all.size and is_true(remark, plan, voyages[Int(remark.boat)])
  claim not is_all_well(plan, voyages)
}
