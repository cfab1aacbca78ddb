// The numbered remarks, which say all that's wrong with a plan.
import ./barges { squat }
import ./bookings { BookingId }
import ./passage { groundings, touches_bottom, water_found }
import ./plan { Plan }
import ./river { Place }
import ./traffic { tows_ahead }
import ./units { day_and_time, duration, feet, tonnage }
import ./voyage { Call, Voyage }

// Cargo ashore is put down to the last of its booking's trips to sail, if it has any.
pub table Trouble                                     | title: Str {
  aground(trip: Int, found: Int, needed: Int)         | "Aground"
  berth_busy(trip: Int, wait: Int, behind: List<Int>) | "Berth busy"
  boat_late(trip: Int, minutes: Int)                  | "Boat late"
  late(trip: Int)                                     | "Late"
  left_ashore(trip: Int?, id: BookingId, tons: Int)   | "Left ashore"
}

pub data Remark { place: Place, time: Int, trouble: Trouble }

// Only the cargo of a booking without trips has none.
pub fn Remark.trip(self) -> Int? {
  match @trouble {
    :aground(trip, _, _) | :berth_busy(trip, _, _) | :boat_late(trip, _) | :late(trip) => trip
    :left_ashore(trip, _, _) => trip
  }
}

// The remarks are in the order that they would happen.
pub fn remarks_on(plan: Plan, voyages: [Voyage]) -> List<Remark> {
  require voyages.size == plan.tows.size and voyages.all(voyage => voyage.is_over())
  claim every i in 1..result.size { result[i - 1].time <= result[i].time }
  claim every remark in result { is_true(remark, plan, voyages) }
  claim every trip in 0..plan.tows.size { tell_of_trip(result, plan, trip, voyages[trip]) }
  claim every id, _ in plan.bookings { tell_of_cargo(result, plan, id) }

  var found = List<Remark>()
  for trip, voyage in voyages {
    invariant every remark in found { is_true(remark, plan, voyages) }
    invariant every earlier in 0..trip { tell_of_trip(found, plan, earlier, voyages[earlier]) }

    spec was = found
    own = trip_remarks(plan, voyages, trip)
    found.extend(own)
    prove every earlier in 0..trip { tell_of_trip(found, plan, earlier, voyages[earlier]) } by {
      more_remarks_tell_as_much(was, found, plan, earlier, voyages[earlier])
    }

    proof more_remarks_tell_as_much(own, found, plan, trip, voyage)
  }

  spec of_trips = found
  for id, _ in plan.bookings {
    invariant every remark in found { is_true(remark, plan, voyages) }
    invariant every remark in of_trips { found.has(remark) }
    invariant every done, _ in plan.bookings { _rest.has(done) or tell_of_cargo(found, plan, done) }

    if shortfall(plan, voyages, id) is some(remark) { found.push(remark) }
  }

  spec all = found
  in_order = found.sorted_by(remark => remark.time)
  prove every remark in all { in_order.has(remark) }
  prove every trip in 0..plan.tows.size { tell_of_trip(in_order, plan, trip, voyages[trip]) } by {
    more_remarks_tell_as_much(of_trips, in_order, plan, trip, voyages[trip])
  }

  in_order
}

fn trip_remarks(plan: Plan, voyages: [Voyage], trip: Int) -> List<Remark> {
  proved require voyages[trip].is_over()
  claim every remark in result { remark.trip() == trip and is_true(remark, plan, voyages) }

  claim tell_of_trip(result, plan, trip, voyages[trip])

  tow = plan.tow(trip)
  voyage = voyages[trip]
  var found = List<Remark>()
  loading = voyage.loading()
  lateness = loading.arrives - voyage.sailing.loading_time()
  if lateness > 0 {
    trouble = Trouble.boat_late(trip, lateness)
    found.push(Remark { place: loading.place, time: loading.arrives, trouble })
  }

  aground = groundings(tow, voyage, plan.forecast)
  for i, call in aground {
    invariant tell_of_late_boat(found, trip, voyage)
    invariant tell_of_groundings(found, plan, trip, aground[..i])

    trouble = Trouble.aground(trip, water_found(plan.forecast, call), tow.water_needed())
    found.push(Remark { place: call.place, time: call.arrives, trouble })
  }

  for i, call in voyage.calls {
    invariant tell_of_late_boat(found, trip, voyage)
    invariant tell_of_groundings(found, plan, trip, voyage.calls)
    invariant tell_of_berths(found, trip, voyage.calls[..i])

    if call.place.kind != :dock or call.wait() == 0 { continue }
    trouble = Trouble.berth_busy(trip, call.wait(), tows_ahead(voyages, call))
    found.push(Remark { place: call.place, time: call.arrives, trouble })
  }

  booking = plan.booking_of(trip)
  if voyage.unloaded() > booking.due {
    found.push(Remark { place: booking.to, time: voyage.unloaded(), trouble: :late(trip) })
  }

  found
}

// Cargo is left behind when the last of its booking's tows casts off, or when it's due if it has
// none.
fn shortfall(plan: Plan, voyages: [Voyage], id: BookingId) -> Remark? {
  proved require plan.bookings.has(id)
    and voyages.size == plan.tows.size
    and voyages.all(voyage => voyage.is_over())
  claim match result {
    none => plan.loaded(id) == plan.booking(id).tons
    some(remark) =>
      remark.trouble is :left_ashore(_, cargo, _) and cargo == id and is_true(remark, plan, voyages)
  }

  if plan.ashore(id) == 0 { return none }
  booking = plan.booking(id)
  trip = plan.trips_for(id).max_by(it => voyages[it].casts_off())
  time = if trip is some(last) { voyages[last].casts_off() } else { booking.due }
  Remark { place: booking.from, time, trouble: :left_ashore(trip, id, plan.ashore(id)) }
}

// Other times or figures don't make a remark new. Nor does another tow's name on the same pile of
// cargo, since that only says which of them sails last.
pub fn Remark.is_new(self, present: [Remark]) -> Bool {
  claim result == every other in present {
    match (@trouble, other.trouble) {
      (:left_ashore(_, one, _), :left_ashore(_, another, _)) => one != another
      (:aground(_, _, _), :aground(_, _, _))
        | (:berth_busy(_, _, _), :berth_busy(_, _, _))
        | (:late(_), :late(_))
        | (:boat_late(_, _), :boat_late(_, _)) => other.trip() != @trip() or other.place != @place
      else => true
    }
  }

  not present.any(other => @is_same_matter(other))
}

fn Remark.is_same_matter(self, other: Remark) -> Bool {
  is_same_call = other.trip() == @trip() and other.place == @place
  match @trouble {
    :aground(_, _, _) => other.trouble is :aground(_, _, _) and is_same_call
    :berth_busy(_, _, _) => other.trouble is :berth_busy(_, _, _) and is_same_call
    :boat_late(_, _) => other.trouble is :boat_late(_, _) and is_same_call
    :late(_) => other.trouble is :late(_) and is_same_call
    :left_ashore(_, id, _) => other.trouble is :left_ashore(_, cargo, _) and cargo == id
  }
}

pub fn Remark.sentence(self, plan: Plan) -> Text {
  (where_at, when) = (@place.title, day_and_time(@time))
  match @trouble {
    :aground(trip, found, needed) => "{plan.name_of(trip)} reaches {where_at} {when}, needs {feet(needed)} and finds {feet(found)}."
    :berth_busy(trip, wait, behind) => "{plan.name_of(trip)} waits {duration(wait)} at {where_at} from {when}, behind {plan.names_of(behind)}."
    :boat_late(trip, minutes) =>
      "{plan.name_of(trip)} can’t load at {where_at} until {when}, {duration(minutes)} late."
    :late(trip) => {
      overdue = duration(@time - plan.booking_of(trip).due)
      "{plan.name_of(trip)} is unloaded at {where_at} {when}, {overdue} after she’s due."
    }
    :left_ashore(trip, id, tons) => {
      pile = "{tonnage(tons)} of {plan.booking(id).cargo()} is still at {where_at}"
      match trip {
        some(last) => "{pile} when {plan.name_of(last)} sails."
        none => "{pile}, with no tow."
      }
    }
  }
}

// What a remark tells of really happens, at that place and time and with those figures.
spec fn is_true(remark: Remark, plan: Plan, voyages: [Voyage]) -> Bool {
  match remark.trip() {
    some(trip) => 0 <= trip < plan.tows.size and is_true_of(remark, plan, trip, voyages[trip])
    none => remark.trouble is :left_ashore(_, id, tons)
      and plan.tows.all(tow => tow.booking != id)
      and plan.bookings.get(id) is some(booking)
      and (remark.place, remark.time, tons) == (booking.from, booking.due, booking.tons)
  }
}

spec fn is_true_of(remark: Remark, plan: Plan, trip: Int, voyage: Voyage) -> Bool {
  (tow, booking) = (plan.tow(trip), plan.booking_of(trip))
  match remark.trouble {
    :aground(_, found, needed) => found == plan.forecast.depth(remark.place, remark.time)
      and needed == tow.draft() + squat
      and any call in voyage.calls {
        remark.is_at(call) and touches_bottom(tow, call, plan.forecast)
      }
    :berth_busy(_, wait, _) => any call in voyage.calls {
      remark.is_at(call) and waits_for_berth(call) and call.arrives + wait == call.starts
    }
    :boat_late(_, minutes) => remark.place == voyage.loading().place
      and remark.time == voyage.at_dock()
      and minutes == minutes_late(voyage)
      and minutes > 0
    :late(_) => remark.place == booking.to
      and remark.time == voyage.calls.last()?.leaves
      and remark.time > booking.due
    :left_ashore(_, id, tons) => id == tow.booking
      and remark.place == booking.from
      and remark.time == voyage.calls[voyage.sailing.loads_at].leaves
      and tons > 0
      and plan.loaded(id) + tons == booking.tons
  }
}

// A late boat, each grounding, each wait for a berth and a late delivery has a remark of its own.
spec fn tell_of_trip(remarks: [Remark], plan: Plan, trip: Int, voyage: Voyage) -> Bool {
  tell_of_late_boat(remarks, trip, voyage)
    and tell_of_groundings(remarks, plan, trip, voyage.calls)
    and tell_of_berths(remarks, trip, voyage.calls)
    and tell_of_lateness(remarks, plan, trip, voyage.calls)
}

spec fn tell_of_late_boat(remarks: [Remark], trip: Int, voyage: Voyage) -> Bool {
  minutes_late(voyage) <= 0
    or any it in remarks { it.trip() == trip and it.trouble is :boat_late(_, _) }
}

spec fn tell_of_groundings(remarks: [Remark], plan: Plan, trip: Int, calls: [Call]) -> Bool {
  every call in calls {
    if touches_bottom(plan.tow(trip), call, plan.forecast) {
      any it in remarks {
        it.trip() == trip and it.is_at(call) and it.trouble is :aground(_, _, _)
      }
    }
  }
}

spec fn tell_of_berths(remarks: [Remark], trip: Int, calls: [Call]) -> Bool {
  every call in calls {
    if waits_for_berth(call) {
      any it in remarks {
        it.trip() == trip and it.is_at(call) and it.trouble is :berth_busy(_, _, _)
      }
    }
  }
}

spec fn tell_of_lateness(remarks: [Remark], plan: Plan, trip: Int, calls: [Call]) -> Bool {
  last = calls.last() else return true
  last.leaves <= plan.booking_of(trip).due
    or any it in remarks { it.trip() == trip and it.trouble is :late(_) }
}

spec fn tell_of_cargo(remarks: [Remark], plan: Plan, id: BookingId) -> Bool {
  plan.loaded(id) == plan.booking(id).tons
    or any it in remarks { it.trouble is :left_ashore(_, cargo, _) and cargo == id }
}

proof fn more_remarks_tell_as_much(
  few: [Remark],
  more: [Remark],
  plan: Plan,
  trip: Int,
  voyage: Voyage,
) {
  require voyage.is_over()
  require tell_of_trip(few, plan, trip, voyage) and every remark in few { more.has(remark) }
  claim tell_of_trip(more, plan, trip, voyage)
}

spec fn Remark.is_at(self, call: Call) -> Bool { @place == call.place and @time == call.arrives }

// How long after her loading should start the boat gets to its dock.
spec fn minutes_late(voyage: Voyage) -> Int {
  voyage.at_dock() - (voyage.sailing.departure - 40 * voyage.sailing.barges)
}

spec fn waits_for_berth(call: Call) -> Bool {
  call.place.kind == :dock and call.arrives < call.starts
}

// The sheet says "Cleared to sail" when it has no remarks, and that's exactly when all is well.
pub proof fn cleared_to_sail(plan: Plan) {
  spec voyages = passage.voyages(plan)
  claim if remarks_on(plan, voyages) returns remarks {
    remarks.is_empty() == is_all_well(plan, voyages)
  }

  if remarks_on(plan, voyages) returns remarks and remarks.size > 0 {
    a_true_remark_means_trouble(remarks[0], plan, voyages)
  }
}

spec fn is_all_well(plan: Plan, voyages: [Voyage]) -> Bool {
  (every id, booking in plan.bookings { plan.loaded(id) == booking.tons })
    and every trip in 0..plan.tows.size {
      minutes_late(voyages[trip]) <= 0 and gets_through(plan, trip, voyages[trip].calls)
    }
}

spec fn gets_through(plan: Plan, trip: Int, calls: [Call]) -> Bool {
  (every call in calls { not touches_bottom(plan.tow(trip), call, plan.forecast) })
    and (every call in calls { not waits_for_berth(call) })
    and if calls.last() is some(last) { last.leaves <= plan.booking_of(trip).due }
}

proof fn a_true_remark_means_trouble(remark: Remark, plan: Plan, voyages: [Voyage]) {
  require voyages.size == plan.tows.size and voyages.all(voyage => voyage.is_over())
  require is_true(remark, plan, voyages)
  claim not is_all_well(plan, voyages)
}
