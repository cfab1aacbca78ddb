// Ordering a trip's departure, and adding, removing and handing over trips.
part of plan

// Orders the departure that's nearest to `time`, of those that the boat can make.
pub fn Plan.depart(edit self, trip: Int, time: Int) {
  claim (@tow(trip).departure - time.clamp(@tow(trip).boat.ready, last_departure)).abs()
    <= departure_step / 2
  claim @tow(trip).barges == old @tow(trip).barges and same_apart_from(trip, old self, self)

  possible = time.clamp(@tow(trip).boat.ready, last_departure)
  @tows[trip].departure = (possible + departure_step / 2) / departure_step * departure_step
}

pub fn Plan.put_off(edit self, trip: Int, minutes: Int) {
  @depart(trip, @tow(trip).departure + minutes)
}

pub fn Plan.can_add_trip(self, boat: Boat) -> Bool {
  @tows.count(tow => tow.boat == boat) < most_trips
}

// Gives a boat an empty trip after her others, ordered for her ready time, and returns it.
pub fn Plan.append_trip(edit self, boat: Boat, id: BookingId) -> Int? {
  spec was = old self
  claim (result is none) == (not was.can_add_trip(boat) or not was.bookings.has(id))
  claim match result {
    none => identical(self, was)
    some(trip) => is_without(trip, self, was)
      and @tow(trip).boat == boat
      and @tow(trip).booking == id
      and @tow(trip).departure == boat.ready
      and @tow(trip).tons() == 0
      and @tows[trip + 1..].all(tow => tow.boat != boat)
  }

  if not @can_add_trip(boat) or not @bookings.has(id) { return none }
  trip = @tows.find_where(tow => Int(tow.boat) > Int(boat)) else @tows.size
  serial = @next_serial(boat)
  barges = @hulls_of(boat).map(hull => Barge { hull, tons: 0 })
  @tows.insert(trip, Tow { boat, serial, booking: id, departure: boat.ready, barges })
  trip
}

// Only the first draft's trips have serial 0, so a new one is never taken for one of those.
fn Plan.next_serial(self, boat: Boat) -> Size {
  claim result >= 1
  claim every tow in @tows {
    tow.identity() != Identity { first_boat: boat, serial: result }
  }

  var serial: Size = 1
  for i, tow in @tows {
    invariant serial >= 1
      and every it in @tows[..i] { it.identity().first_boat != boat or it.serial < serial }

    if tow.identity().first_boat == boat { serial = max(serial, tow.serial + 1) }
  }

  serial
}

// Its cargo goes back ashore.
pub fn Plan.remove_trip(edit self, trip: Int) {
  claim is_without(trip, old self, self)

  removed = @tows.remove(trip)
  @piles[removed.booking] += removed.tons()
}

// The second plan lacks one of the first's trips, and is otherwise the same.
spec fn is_without(trip: Int, more: Plan, fewer: Plan) -> Bool {
  0 <= trip < more.tows.size
    and fewer.tows == more.tows[..trip] + more.tows[trip + 1..]
    and fewer.hulls == more.hulls
    and identical(fewer.bookings, more.bookings)
    and fewer.forecast == more.forecast
}

// Gives a trip to another boat, and returns its new place. What her barges can't hold goes ashore.
pub fn Plan.hand_over(edit self, trip: Int, boat: Boat) -> Int? {
  require 0 <= trip < @tows.size
  spec was = old self
  claim (result is none) == (was.tow(trip).boat == boat or not was.can_add_trip(boat))
  claim if result is none { identical(self, was) }
  claim if result is some(place) { only_trip_moved(trip, place, was, self) }
  claim if result is some(place) { is_handed_to(boat, was.tow(trip), @tow(place)) }
  claim if result is some(place) {
    @tow(place).is_level() and is_ahead_of_first_later(place, self)
  }

  // No cargo is lost or taken on: whatever isn't aboard any more is ashore, with its own booking.
  claim if result is some(place) {
    every id: BookingId {
      left = if id == was.tow(trip).booking { was.tow(trip).tons() - @tow(place).tons() } else { 0 }
      left >= 0 and @ashore(id) == was.ashore(id) + left
    }
  }

  if @tows[trip].boat == boat or not @can_add_trip(boat) { return none }
  handed = copy @tows[trip]
  @remove_trip(trip)
  departure = max(handed.departure, boat.ready)
  place = @tows.find_where(tow => {
    Int(tow.boat) > Int(boat) or (tow.boat == boat and tow.departure > departure)
  }) else @tows.size

  first_boat = handed.identity().first_boat
  barges = @hulls_of(boat).map(hull => Barge { hull, tons: 0 })
  tons = min(handed.tons(), room_at(barges, greatest_draft))

  // It joins her trips empty, which changes no booking's total, and is then loaded from the pile.
  prove tons_aboard(barges) == 0
  spec without = self
  spec empty = barges
  @tows.insert(place, Tow { ..handed, boat, first_boat, departure, barges })
  prove every id in 0..most_bookings { tons_loaded(@tows, id) == tons_loaded(without.tows, id) }
  @stow(place, tons)
  proof room_goes_by_hulls(@tow(place).barges, empty)
  prove room_at(@tow(place).barges, greatest_draft)
    == @tow(place).barges.sum(barge => barge.hull.capacity())
  place
}

// Apart from one trip, two plans have the same trips in the same order, and all else the same.
spec fn only_trip_moved(from: Int, to: Int, before: Plan, after: Plan) -> Bool {
  0 <= to < after.tows.size
    and after.tows[..to] + after.tows[to + 1..] == before.tows[..from] + before.tows[from + 1..]
    and after.hulls == before.hulls
    and identical(after.bookings, before.bookings)
    and after.forecast == before.forecast
}

// It's the same trip, for a time that she can make, with as much of its cargo as her barges hold.
spec fn is_handed_to(boat: Boat, was: Tow, now: Tow) -> Bool {
  now.boat == boat
    and now.identity() == was.identity()
    and now.booking == was.booking
    and now.departure == (if was.departure < boat.ready { boat.ready } else { was.departure })
    and now.tons() == min(was.tons(), now.barges.sum(barge => barge.hull.capacity()))
}

// None of its boat's trips before it is ordered for later, and the one after it, if any, is.
spec fn is_ahead_of_first_later(trip: Int, plan: Plan) -> Bool {
  tow = plan.tow(trip)
  every i, other in plan.tows {
    if other.boat == tow.boat and i <= trip + 1 {
      (other.departure > tow.departure) == (i == trip + 1)
    }
  }
}
