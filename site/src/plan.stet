// All that the dispatcher decides. Everything else on the sheet is worked out from a Plan.
import json { Json }
import ./barges { Barge, Hull, greatest_draft, room_at, room_goes_by_hulls, tons_aboard, trimmed }
import ./bookings {
  Booking, BookingId, Refusal, is_same_name, most_bookings, opening_bookings, opening_names_differ,
}
import ./fixed_week { PlanV1, fixed_booking }
import ./fleet { Boat }
import ./tow { Identity, Tow, departure_step, last_departure, most_barges }
import ./water { Forecast, Stage }

pub const most_trips = 3

// `piles` has the tons left ashore for each booking's id, and `hulls` has each boat's barges.
pub type Plan {
  pub readonly bookings: Map<BookingId, Booking>,
  piles: [Int; most_bookings],
  hulls: [List<Hull>; 6],
  pub readonly tows: List<Tow>,
  pub readonly forecast: Forecast,
}
  claim every boat in Boat.all { @tows.count(tow => tow.boat == boat) <= most_trips }
  // The trips are listed by boat, and then in the order that she makes them.
  // allow(slow-guard): the claim above keeps them to 18.
  claim every later, tow in @tows {
    every earlier in 0..later { Int(@tows[earlier].boat) <= Int(tow.boat) }
  }
  // No trip can be taken for another.
  // allow(slow-guard): there are at most 18 trips.
  claim every later, tow in @tows {
    every earlier in 0..later { @tows[earlier].identity() != tow.identity() }
  }
  // Each trip carries a booking that stands, in the barges that its boat keeps all week.
  claim every tow in @tows {
    @bookings.has(tow.booking) and tow.hulls() == @hulls[Int(tow.boat)]
  }
  claim every kept in @hulls { 1 <= kept.size <= most_barges }
  // allow(slow-guard): there are only 12 ids.
  claim every id, one in @bookings {
    every other_id, other in @bookings { id == other_id or not is_same_name(one.name, other.name) }
  }
  // Tons loaded plus tons left ashore always equal tons booked.
  claim every id in 0..most_bookings {
    tons_loaded(@tows, id) + @piles[id] == tons_booked(@bookings, id)
  }
  // Nobody loads cargo that isn't there, or uses a barge that the company doesn't own.
  claim every pile in @piles { pile >= 0 }
  claim every hull in Hull.all { hulls_in_use(@hulls, hull) <= hull.owned }

pub Plan is Json {
  is_saved = true
  version = 2

  fn upgrade(take old: PlanV1) -> Plan {
    tows = old.tows.map(it => Tow {
      boat: it.boat,
      serial: 0,
      booking: fixed_booking(it.boat),
      departure: it.departure,
      barges: it.barges,
    })

    var piles = [0; most_bookings]
    for id, pile in old.piles {
      invariant every other, it in piles {
        it == if other < id { old.piles[other] } else { 0 }
      }

      piles[id] = pile
    }

    prove every id in 0..most_bookings {
      tons_loaded(tows, id)
        == old.tows.sum(it => if fixed_booking(it.boat) == id { tons_aboard(it.barges) } else { 0 })
    }

    prove every id in 0..most_bookings {
      tons_loaded(tows, id) + piles[id] == if id < 5 { opening_bookings[id].tons } else { 0 }
    }

    hulls = hulls_by_boat(tows)
    prove every hull: Hull { hulls_in_use(hulls, hull) <= hull.owned } by {
      keeps_its_barges(old, hulls, hull)
    }

    Plan { bookings: opening_by_id(), piles, hulls, tows, forecast: old.forecast }
  }
}

proof fn keeps_its_barges(saved: PlanV1, hulls: [List<Hull>; 6], hull: Hull) {
  require every i in 0..6 { hulls[i] == saved.tows[i].barges.map(barge => barge.hull) }
  claim hulls_in_use(hulls, hull) <= hull.owned

  prove every i in 0..6 {
    hulls[i].count(it => it == hull) == saved.tows[i].barges.count(it => it.hull == hull)
  }

  prove hulls_in_use(hulls, hull) == fixed_week.hulls_in_use(saved.tows, hull)
}

fn tons_loaded(tows: [Tow], id: Int) -> Int {
  tows.sum(tow => if tow.booking == id { tow.tons() } else { 0 })
}

fn tons_booked(bookings: Map<BookingId, Booking>, id: BookingId) -> Int {
  bookings.get(id)?.tons else 0
}

fn hulls_in_use(hulls: [List<Hull>; 6], hull: Hull) -> Int {
  hulls.sum(kept => kept.count(it => it == hull))
}

fn opening_by_id() -> Map<BookingId, Booking> {
  claim every id: BookingId { result.get(id) == opening_bookings.get(id) }
  claim every id, one in result {
    every other_id, other in result { id == other_id or not is_same_name(one.name, other.name) }
  }

  prove every one in 0..5 {
    every other in 0..5 {
      if one != other {
        not is_same_name(opening_bookings[one].name, opening_bookings[other].name)
      }
    }
  } by {
    opening_names_differ(one, other)
  }

  var found = Map<BookingId, Booking>()
  for id, booking in opening_bookings { found[id] = booking }
  found
}

// The barges of six tows, which are one for each boat.
fn hulls_by_boat(tows: [Tow]) -> [List<Hull>; 6] {
  [
    tows[0].hulls(),
    tows[1].hulls(),
    tows[2].hulls(),
    tows[3].hulls(),
    tows[4].hulls(),
    tows[5].hulls(),
  ]
}

// The opening bookings, with one trip of her own for each boat. Returns none if the tows have more
// cargo than is booked, or more barges than are owned.
pub fn Plan.of(tows: [Tow; 6], forecast: Forecast) -> Plan? {
  (bookings, hulls) = (opening_by_id(), hulls_by_boat(tows))
  var piles = [0; most_bookings]
  for id in 0..most_bookings {
    piles[id] = tons_booked(bookings, id) - tons_loaded(tows, id)
  }

  for i, tow in tows {
    if Int(tow.boat) != i or tow.first_boat is not none { return none }
    if not bookings.has(tow.booking) { return none }
  }

  if piles.any(pile => pile < 0) { return none }
  if Hull.all.any(hull => hulls_in_use(hulls, hull) > hull.owned) { return none }
  Plan { bookings, piles, hulls, tows, forecast }
}

pub fn Plan.booking(self, id: BookingId) -> read Booking { @bookings[id] }

// A trip is known by its place in `tows`.
pub fn Plan.tow(self, trip: Int) -> read Tow { @tows[trip] }

pub fn Plan.trips(self) -> List<Int> {
  claim result.size == @tows.size and every i, trip in result { trip == i }
  claim every trip in 0..@tows.size { result.has(trip) }

  List.filled_by(@tows.size, trip => trip)
}

pub fn Plan.find_trip(self, identity: Identity) -> Int? {
  @tows.find_where(tow => tow.identity() == identity)
}

pub fn Plan.booking_of(self, trip: Int) -> read Booking { @booking(@tows[trip].booking) }

pub fn Plan.trips_for(self, id: BookingId) -> List<Int> {
  @trips().filter(trip => @tows[trip].booking == id)
}

pub fn Plan.trips_of(self, boat: Boat) -> List<Int> {
  @trips().filter(trip => @tows[trip].boat == boat)
}

// Its boat has another trip to make first, which is the one listed before it.
pub fn Plan.follows(self, trip: Int) -> Bool {
  trip > 0 and @tows[trip - 1].boat == @tows[trip].boat
}

pub fn Plan.name_of(self, trip: Int) -> Text {
  boat = @tows[trip].boat
  earlier = @tows[..trip].count(tow => tow.boat == boat)
  if earlier == 0 { boat.title } else { "{boat.title} ({earlier + 1})" }
}

pub fn Plan.names_of(self, trips: [Int]) -> Text { trips.map(trip => @name_of(trip)).join(" and ") }

pub fn Plan.loaded(self, id: BookingId) -> Int {
  claim never panics

  // Every barge's tons count once, toward its own booking.
  claim result
    == @tows.sum(tow => if tow.booking == id { tow.barges.sum(barge => barge.tons) } else { 0 })

  tons_loaded(@tows, id)
}

pub fn Plan.ashore(self, id: BookingId) -> Int {
  claim result >= 0
  claim if @bookings.get(id) is some(booking) { @loaded(id) + result == booking.tons }

  @piles[id]
}

// The most cargo that a tow could have, without taking any from another.
pub fn Plan.available(self, trip: Int) -> Int { @tow(trip).tons() + @ashore(@tow(trip).booking) }

pub fn Plan.hulls_of(self, boat: Boat) -> [Hull] { @hulls[Int(boat)] }

pub fn Plan.spare(self, hull: Hull) -> Int { hull.owned - hulls_in_use(@hulls, hull) }

// Two plans have the same forecast and bookings, and the same boats make the same trips for them.
spec fn same_trips(before: Plan, after: Plan) -> Bool {
  after.forecast == before.forecast
    and identical(after.bookings, before.bookings)
    and after.tows.size == before.tows.size
    and every trip, was in before.tows {
      now = after.tows[trip]
      now.boat == was.boat and now.identity() == was.identity() and now.booking == was.booking
    }
}

// Two plans differ in nothing but one trip's departure and loads.
pub spec fn same_apart_from(trip: Int, before: Plan, after: Plan) -> Bool {
  same_trips(before, after) and after.hulls == before.hulls and every other in 0..before.tows.size {
    other == trip or after.tow(other) == before.tow(other)
  }
}

pub fn Plan.set_forecast(edit self, forecast: Forecast) {
  claim identical(self, Plan { ..old self, forecast })

  @forecast = forecast
}

pub fn Plan.set_reading(edit self, midnight: Int, stage: Stage) {
  claim identical(self, Plan { ..old self, forecast: @forecast })
  claim every i, was in old @forecast.readings {
    @forecast.readings[i] == if i == midnight { stage } else { was }
  }

  @forecast.readings[midnight] = stage
}

// Orders the departure that's nearest to `time`, of those that the boat can make.
pub fn Plan.depart(edit self, trip: Int, time: Int) {
  claim (@tow(trip).departure - time.clamp(@tow(trip).boat.ready, last_departure)).abs()
    <= departure_step / 2
  claim @tow(trip).barges == old @tow(trip).barges and same_apart_from(trip, old self, self)

  possible = time.clamp(@tow(trip).boat.ready, last_departure)
  @tows[trip].departure = (possible + departure_step / 2) / departure_step * departure_step
}

pub fn Plan.put_off(edit self, trip: Int, minutes: Int) {
  @depart(trip, @tow(trip).departure + minutes)
}

// Every change to a tow's loads comes through here, and settles up with the pile on the bank.
fn Plan.set_barges(edit self, trip: Int, barges: List<Barge>) {
  proved require tons_aboard(barges) <= @available(trip)
  proved require barges.map(barge => barge.hull) == @tow(trip).hulls()

  @piles[@tows[trip].booking] += tons_aboard(@tows[trip].barges) - tons_aboard(barges)
  @tows[trip].barges = barges
}

// One barge's place in the plan. Positions count from zero.
pub data Hold { trip: Int, position: Int }

pub fn Plan.barge(self, hold: Hold) -> Barge { @tow(hold.trip).barges[hold.position] }

// Every barge that carries a booking, in any of its tows.
pub fn Plan.holds(self, id: BookingId) -> List<Hold> {
  @trips_for(id)
    .flat_map(trip => List.filled_by(@tow(trip).barges.size, position => Hold { trip, position }))
}

// Two plans have the same trips, departures and hulls, and the same load in all but two holds.
spec fn only_loads_differ(before: Plan, after: Plan, one: Hold, other: Hold) -> Bool {
  same_trips(before, after) and every trip in 0..before.tows.size {
    (was, now) = (before.tow(trip), after.tow(trip))
    now.departure == was.departure
      and now.barges.size == was.barges.size
      and every position, barge in now.barges {
        hold = Hold { trip, position }
        barge.hull == was.barges[position].hull
          and (hold == one or hold == other or barge.tons == was.barges[position].tons)
      }
  }
}

// Brings a barge as near to `tons` as its hull and the pile on the bank allow.
pub fn Plan.load(edit self, hold: Hold, tons: Int) {
  // Loading one tow never takes cargo off another, and never puts on more than was asked for.
  claim every other in 0..@tows.size { other == hold.trip or @tow(other) == old @tow(other) }
  claim @barge(hold).tons <= max(tons, 0)
  claim only_loads_differ(old self, self, hold, hold)

  // It only stops short if the barge is full, or the pile is gone.
  claim if @barge(hold).tons < tons {
    @barge(hold).is_full() or @ashore(@tow(hold.trip).booking) == 0
  }

  var barges = copy @tow(hold.trip).barges
  edit barge = barges[hold.position]
  barge.tons =
    tons.clamp(0, min(barge.hull.capacity(), barge.tons + @ashore(@tow(hold.trip).booking)))
  @set_barges(hold.trip, barges)
}

// Moves as much of `tons` as one barge has and the other has room for, and returns how much that
// was. Cargo only moves between barges of the same booking.
pub fn Plan.shift(edit self, from: Hold, to: Hold, tons: Size) -> Int {
  claim 0 <= result <= tons
  claim @barge(from).tons == old @barge(from).tons - result
  claim @barge(to).tons == old @barge(to).tons + result
  claim every id: BookingId { @ashore(id) == old @ashore(id) }
  claim only_loads_differ(old self, self, from, to)

  // It only stops short if one barge is empty, or the other is full.
  claim if from == to or @tow(from.trip).booking != @tow(to.trip).booking {
    result == 0
  } else {
    result == tons or @barge(from).tons == 0 or @barge(to).is_full()
  }

  if from == to or @tow(from.trip).booking != @tow(to.trip).booking { return 0 }
  (source, target) = (@barge(from), @barge(to))
  moved = min(tons, min(source.tons, target.hull.capacity() - target.tons))
  @load(from, source.tons - moved)
  @load(to, target.tons + moved)
  moved
}

// Two plans differ in nothing but the tons in one tow's barges.
pub spec fn is_restowed(trip: Int, before: Plan, after: Plan) -> Bool {
  (was, now) = (before.tow(trip), after.tow(trip))
  same_apart_from(trip, before, after)
    and now.departure == was.departure
    and now.hulls() == was.hulls()
}

pub proof fn restowing_takes_only_what_is_available(trip: Int, before: Plan, after: Plan) {
  require 0 <= trip < before.tows.size and is_restowed(trip, before, after)
  claim after.tow(trip).tons() <= before.available(trip)

  id = before.tow(trip).booking

  // The other trips add the same tons to both totals.
  prove after.tows == before.tows[..trip] + [after.tows[trip]] + before.tows[trip + 1..]
  prove before.tows == before.tows[..trip] + [before.tows[trip]] + before.tows[trip + 1..]
  prove tons_loaded(after.tows, id) - after.tow(trip).tons()
    == tons_loaded(before.tows, id) - before.tow(trip).tons()
}

// Puts exactly `tons` aboard a tow, trimmed level.
pub fn Plan.stow(edit self, trip: Int, tons: Int) {
  require tons <= @available(trip)
  claim @tow(trip).tons() == tons
  claim @tow(trip).is_level() and is_restowed(trip, old self, self)

  @set_barges(trip, trimmed(@tow(trip).barges, tons))
  proof room_goes_by_hulls(@tow(trip).barges, old @tow(trip).barges)
}

pub fn Plan.can_add_barge(self, boat: Boat, hull: Hull) -> Bool {
  @hulls_of(boat).size < most_barges and @spare(hull) > 0
}

// Two plans differ in nothing but one boat's barges.
spec fn only_barges_differ(boat: Boat, before: Plan, after: Plan) -> Bool {
  same_trips(before, after)
    and (every other: Boat {
      other == boat or after.hulls_of(other) == before.hulls_of(other)
    })
    and every trip, was in before.tows {
      now = after.tows[trip]
      now.departure == was.departure and (was.boat == boat or now.barges == was.barges)
    }
}

// The new barge is empty, on each of the boat's trips.
pub fn Plan.add_barge(edit self, boat: Boat, hull: Hull) {
  spec was = old self
  claim only_barges_differ(boat, was, self)
  claim if was.hulls_of(boat).size < most_barges and was.spare(hull) > 0 {
    @hulls_of(boat) == was.hulls_of(boat) + [hull] and every trip, tow in was.tows {
      tow.boat != boat or @tows[trip].barges == tow.barges + [Barge { hull, tons: 0 }]
    }
  } else {
    self == was
  }

  if not @can_add_barge(boat, hull) { return }
  @hulls[Int(boat)].push(hull)
  for edit tow in @tows {
    if tow.boat == boat { tow.barges.push(Barge { hull, tons: 0 }) }
  }

  // No trip's tons have changed, so nor has any booking's total.
  prove every trip, tow in was.tows { @tows[trip].tons() == tow.tons() }
  prove every id in 0..most_bookings { tons_loaded(@tows, id) == tons_loaded(was.tows, id) }
}

// Its cargo on each trip goes back to that trip's booking. A boat keeps her last barge.
pub fn Plan.drop_barge(edit self, boat: Boat, position: Int) {
  spec was = old self
  claim only_barges_differ(boat, was, self)
  claim if was.hulls_of(boat).size > 1 {
    @hulls_of(boat) == was.hulls_of(boat)[..position] + was.hulls_of(boat)[position + 1..]
      and every trip, tow in was.tows {
        tow.boat != boat
          or @tows[trip].barges == tow.barges[..position] + tow.barges[position + 1..]
      }
  } else {
    self == was
  }

  if @hulls_of(boat).size == 1 { return }
  _ = @hulls[Int(boat)].remove(position)
  for trip in 0..@tows.size {
    invariant @tows.size == was.tows.size and @piles.all(pile => pile >= 0)
    invariant every id in 0..most_bookings {
      tons_loaded(@tows, id) + @piles[id] == tons_booked(@bookings, id)
    }

    invariant every i, tow in was.tows {
      @tows[i].identity() == tow.identity()
        and @tows[i].boat == tow.boat
        and @tows[i].booking == tow.booking
        and @tows[i].departure == tow.departure
        and @tows[i].barges
          == if i < trip and tow.boat == boat {
            tow.barges[..position] + tow.barges[position + 1..]
          } else {
            tow.barges
          }
    }

    if @tows[trip].boat != boat { continue }
    dropped = @tows[trip].barges.remove(position)
    @piles[@tows[trip].booking] += dropped.tons
  }
}

pub fn Plan.can_add_trip(self, boat: Boat) -> Bool {
  @tows.count(tow => tow.boat == boat) < most_trips
}

// Gives a boat an empty trip after her others, ordered for her ready time, and returns it.
pub fn Plan.append_trip(edit self, boat: Boat, id: BookingId) -> Int? {
  spec was = old self
  claim (result is none) == (not was.can_add_trip(boat) or not was.bookings.has(id))
  claim match result {
    none => identical(self, was)
    some(trip) => is_without(trip, self, was)
      and @tow(trip).boat == boat
      and @tow(trip).booking == id
      and @tow(trip).departure == boat.ready
      and @tow(trip).tons() == 0
      and @tows[trip + 1..].all(tow => tow.boat != boat)
  }

  if not @can_add_trip(boat) or not @bookings.has(id) { return none }
  trip = @tows.find_where(tow => Int(tow.boat) > Int(boat)) else @tows.size
  serial = @next_serial(boat)
  barges = @hulls_of(boat).map(hull => Barge { hull, tons: 0 })
  @tows.insert(trip, Tow { boat, serial, booking: id, departure: boat.ready, barges })
  trip
}

// Only the first draft's trips have serial 0, so a new one is never taken for one of those.
fn Plan.next_serial(self, boat: Boat) -> Size {
  claim result >= 1
  claim every tow in @tows {
    tow.identity() != Identity { first_boat: boat, serial: result }
  }

  var serial: Size = 1
  for i, tow in @tows {
    invariant serial >= 1
      and every it in @tows[..i] { it.identity().first_boat != boat or it.serial < serial }

    if tow.identity().first_boat == boat { serial = max(serial, tow.serial + 1) }
  }

  serial
}

// Its cargo goes back ashore.
pub fn Plan.remove_trip(edit self, trip: Int) {
  claim is_without(trip, old self, self)

  removed = @tows.remove(trip)
  @piles[removed.booking] += removed.tons()
}

// The second plan lacks one of the first's trips, and is otherwise the same.
spec fn is_without(trip: Int, more: Plan, fewer: Plan) -> Bool {
  0 <= trip < more.tows.size
    and fewer.tows == more.tows[..trip] + more.tows[trip + 1..]
    and fewer.hulls == more.hulls
    and identical(fewer.bookings, more.bookings)
    and fewer.forecast == more.forecast
}

// Gives a trip to another boat, and returns its new place. What her barges can't hold goes ashore.
pub fn Plan.hand_over(edit self, trip: Int, boat: Boat) -> Int? {
  require 0 <= trip < @tows.size
  spec was = old self
  claim (result is none) == (was.tow(trip).boat == boat or not was.can_add_trip(boat))
  claim if result is none { identical(self, was) }
  claim if result is some(place) { only_trip_moved(trip, place, was, self) }
  claim if result is some(place) { is_handed_to(boat, was.tow(trip), @tow(place)) }
  claim if result is some(place) {
    @tow(place).is_level() and is_ahead_of_first_later(place, self)
  }

  // No cargo is lost or taken on: whatever isn't aboard any more is ashore, with its own booking.
  claim if result is some(place) {
    every id: BookingId {
      left = if id == was.tow(trip).booking { was.tow(trip).tons() - @tow(place).tons() } else { 0 }
      left >= 0 and @ashore(id) == was.ashore(id) + left
    }
  }

  if @tows[trip].boat == boat or not @can_add_trip(boat) { return none }
  handed = copy @tows[trip]
  @remove_trip(trip)
  departure = max(handed.departure, boat.ready)
  place = @tows.find_where(tow => {
    Int(tow.boat) > Int(boat) or (tow.boat == boat and tow.departure > departure)
  }) else @tows.size

  first_boat = handed.identity().first_boat
  barges = @hulls_of(boat).map(hull => Barge { hull, tons: 0 })
  tons = min(handed.tons(), room_at(barges, greatest_draft))

  // It joins her trips empty, which changes no booking's total, and is then loaded from the pile.
  prove tons_aboard(barges) == 0
  spec without = self
  spec empty = barges
  @tows.insert(place, Tow { ..handed, boat, first_boat, departure, barges })
  prove every id in 0..most_bookings { tons_loaded(@tows, id) == tons_loaded(without.tows, id) }
  @stow(place, tons)
  proof room_goes_by_hulls(@tow(place).barges, empty)
  prove room_at(@tow(place).barges, greatest_draft)
    == @tow(place).barges.sum(barge => barge.hull.capacity())
  place
}

// Apart from one trip, two plans have the same trips in the same order, and all else the same.
spec fn only_trip_moved(from: Int, to: Int, before: Plan, after: Plan) -> Bool {
  0 <= to < after.tows.size
    and after.tows[..to] + after.tows[to + 1..] == before.tows[..from] + before.tows[from + 1..]
    and after.hulls == before.hulls
    and identical(after.bookings, before.bookings)
    and after.forecast == before.forecast
}

// It's the same trip, for a time that she can make, with as much of its cargo as her barges hold.
spec fn is_handed_to(boat: Boat, was: Tow, now: Tow) -> Bool {
  now.boat == boat
    and now.identity() == was.identity()
    and now.booking == was.booking
    and now.departure == (if was.departure < boat.ready { boat.ready } else { was.departure })
    and now.tons() == min(was.tons(), now.barges.sum(barge => barge.hull.capacity()))
}

// None of its boat's trips before it is ordered for later, and the one after it, if any, is.
spec fn is_ahead_of_first_later(trip: Int, plan: Plan) -> Bool {
  tow = plan.tow(trip)
  every i, other in plan.tows {
    if other.boat == tow.boat and i <= trip + 1 {
      (other.departure > tow.departure) == (i == trip + 1)
    }
  }
}

// A new booking is all ashore.
pub fn Plan.book(edit self, booking: Booking) -> BookingId {
  spec was = old self
  claim fails
    == ((every id: BookingId { was.bookings.has(id) })
      or any _, other in was.bookings { is_same_name(other.name, booking.name) })
  claim if fails {
    identical(self, was)
  } else {
    not was.bookings.has(result)
      and @bookings.get(result) == booking
      and @ashore(result) == booking.tons
      and @tows == was.tows
      and only_booking_differs(result, was, self)
  }

  for id in 0..most_bookings {
    if @bookings.has(id) { continue }
    @set_booking(id, booking)
    return id
  }

  fail Refusal.too_many
}

// Its trips keep their loads and departures, and follow it to any new docks.
pub fn Plan.rebook(edit self, id: BookingId, booking: Booking) {
  require @bookings.has(id)
  spec was = old self
  claim fails
    == (booking.tons < was.loaded(id) or any other_id, other in was.bookings {
      other_id != id and is_same_name(other.name, booking.name)
    })

  claim if fails {
    identical(self, was)
  } else {
    @bookings.get(id) == booking and @tows == was.tows and only_booking_differs(id, was, self)
  }

  @set_booking(id, booking)
}

fn Plan.set_booking(edit self, id: BookingId, booking: Booking) {
  for other_id, other in @bookings {
    if other_id != id and is_same_name(other.name, booking.name) {
      fail Refusal.name_taken(other.name)
    }
  }

  loaded = @loaded(id)
  if booking.tons < loaded { fail Refusal.fewer_than_loaded(loaded) }
  @bookings[id] = booking
  @piles[id] = booking.tons - loaded
}

// Its trips go with it.
pub fn Plan.cancel_booking(edit self, id: BookingId) {
  spec was = old self
  claim not @bookings.has(id) and only_booking_differs(id, was, self)
  claim @tows == was.tows.filter(tow => tow.booking != id)

  @tows.retain(tow => tow.booking != id)
  @bookings.retain((other, _) => other != id)
  @piles[id] = 0
}

// Two plans have the same forecast and barges, and each other booking with the same tons ashore.
spec fn only_booking_differs(id: BookingId, before: Plan, after: Plan) -> Bool {
  after.forecast == before.forecast and after.hulls == before.hulls and every other: BookingId {
    other == id
      or (after.bookings.get(other) == before.bookings.get(other)
        and after.ashore(other) == before.ashore(other))
  }
}
