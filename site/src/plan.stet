// All that the dispatcher decides. Everything else on the sheet is worked out from a Plan.
import json { Json }
import ./barges { Barge, Hull, room_goes_by_hulls, tons_aboard, trimmed }
import ./fleet { Booking }
import ./tow { Tow, departure_step, last_departure, most_barges }
import ./water { Forecast, Stage }

// `tows` is in the order of the boats, and `piles` has the tons left ashore for each booking.
pub type Plan { pub readonly tows: [Tow; 6], piles: [Int; 5], pub readonly forecast: Forecast }
  claim every i, tow in @tows { Int(tow.boat) == i }
  // Tons loaded plus tons left ashore always equal tons booked.
  claim every booking in Booking.all {
    tons_loaded(@tows, booking) + @piles[Int(booking)] == booking.tons
  }
  // Nobody loads cargo that isn't there, or uses a barge that the company doesn't own.
  claim every pile in @piles { pile >= 0 }
  claim every hull in Hull.all { hulls_in_use(@tows, hull) <= hull.owned }

pub Plan is Json

fn tons_loaded(tows: [Tow; 6], booking: Booking) -> Int {
  claim never panics

  tows.sum(tow => if tow.boat.booking == booking { tow.tons() } else { 0 })
}

fn hulls_in_use(tows: [Tow; 6], hull: Hull) -> Int { tows.sum(tow => hull_count(tow.barges, hull)) }

fn hull_count(barges: [Barge], hull: Hull) -> Int { barges.count(barge => barge.hull == hull) }

// Returns none if the tows have more cargo than is booked, or more barges than are owned.
pub fn Plan.of(tows: [Tow; 6], forecast: Forecast) -> Plan? {
  var piles = [0; 5]
  for i, booking in Booking.all { piles[i] = booking.tons - tons_loaded(tows, booking) }
  for i, tow in tows {
    if Int(tow.boat) != i { return none }
  }

  if piles.any(pile => pile < 0) { return none }
  if Hull.all.any(hull => hulls_in_use(tows, hull) > hull.owned) { return none }
  Plan { tows, piles, forecast }
}

// A trip is known by its place in `tows`.
pub fn Plan.tow(self, trip: Int) -> read Tow { @tows[trip] }

pub fn Plan.trips(self) -> List<Int> { List.filled_by(@tows.size, trip => trip) }

pub fn Plan.booking_of(self, trip: Int) -> Booking { @tows[trip].boat.booking }

pub fn Plan.trips_for(self, booking: Booking) -> List<Int> {
  @trips().filter(trip => @booking_of(trip) == booking)
}

pub fn Plan.name_of(self, trip: Int) -> Text { @tows[trip].boat.title }

pub fn Plan.names_of(self, trips: [Int]) -> Text { trips.map(trip => @name_of(trip)).join(" and ") }

pub fn Plan.loaded(self, booking: Booking) -> Int {
  // Every barge's tons count once, toward its own booking.
  claim result == @tows.sum(tow => if tow.boat.booking == booking {
    tow.barges.sum(barge => barge.tons)
  } else {
    0
  })

  tons_loaded(@tows, booking)
}

pub fn Plan.ashore(self, booking: Booking) -> Int {
  claim result >= 0 and @loaded(booking) + result == booking.tons

  @piles[Int(booking)]
}

// The most cargo that a tow could have, without taking any from another.
pub fn Plan.available(self, trip: Int) -> Int { @tow(trip).tons() + @ashore(@booking_of(trip)) }

pub fn Plan.spare(self, hull: Hull) -> Int { hull.owned - hulls_in_use(@tows, hull) }

// Two plans have the same forecast, and the same departure and barges for every other trip.
pub spec fn same_apart_from(trip: Int, before: Plan, after: Plan) -> Bool {
  after.forecast == before.forecast and every other in 0..before.tows.size {
    other == trip or after.tow(other) == before.tow(other)
  }
}

pub fn Plan.set_forecast(edit self, forecast: Forecast) {
  claim @forecast == forecast and @tows == old @tows

  @forecast = forecast
}

pub fn Plan.set_reading(edit self, midnight: Int, stage: Stage) {
  claim @tows == old @tows
  claim every i, was in old @forecast.readings {
    @forecast.readings[i] == if i == midnight { stage } else { was }
  }

  @forecast.readings[midnight] = stage
}

// Orders the departure that's nearest to `time`, of those that the boat can make.
pub fn Plan.depart(edit self, trip: Int, time: Int) {
  claim (@tow(trip).departure - time.clamp(@tow(trip).boat.ready, last_departure)).abs()
    <= departure_step / 2
  claim @tow(trip).barges == old @tow(trip).barges and same_apart_from(trip, old self, self)

  possible = time.clamp(@tow(trip).boat.ready, last_departure)
  @tows[trip].departure = (possible + departure_step / 2) / departure_step * departure_step
}

pub fn Plan.put_off(edit self, trip: Int, minutes: Int) {
  @depart(trip, @tow(trip).departure + minutes)
}

// Every change to a tow's barges comes through here, and settles up with the pile on the bank.
fn Plan.set_barges(edit self, trip: Int, barges: List<Barge>) {
  proved require tons_aboard(barges) <= @available(trip)
  proved require Hull.all.all(
    hull => hull_count(barges, hull) <= hull_count(@tow(trip).barges, hull) + @spare(hull)
  )

  @piles[Int(@booking_of(trip))] += tons_aboard(@tows[trip].barges) - tons_aboard(barges)
  @tows[trip].barges = barges
}

// One barge's place in the plan. Positions count from zero.
pub data Hold { trip: Int, position: Int }

pub fn Plan.barge(self, hold: Hold) -> Barge { @tow(hold.trip).barges[hold.position] }

// Every barge that carries a booking, in any of its tows.
pub fn Plan.holds(self, booking: Booking) -> List<Hold> {
  @trips_for(booking)
    .flat_map(trip => List.filled_by(@tow(trip).barges.size, position => Hold { trip, position }))
}

// Two plans have the same forecast, departures and hulls, and the same load in all but two holds.
spec fn only_loads_differ(before: Plan, after: Plan, one: Hold, other: Hold) -> Bool {
  after.forecast == before.forecast and every trip in 0..before.tows.size {
    (was, now) = (before.tow(trip), after.tow(trip))
    now.departure == was.departure
      and now.barges.size == was.barges.size
      and every position, barge in now.barges {
        hold = Hold { trip, position }
        barge.hull == was.barges[position].hull
          and (hold == one or hold == other or barge.tons == was.barges[position].tons)
      }
  }
}

// Brings a barge as near to `tons` as its hull and the pile on the bank allow.
pub fn Plan.load(edit self, hold: Hold, tons: Int) {
  // Loading one tow never takes cargo off another, and never puts on more than was asked for.
  claim every other in 0..@tows.size { other == hold.trip or @tow(other) == old @tow(other) }
  claim @barge(hold).tons <= max(tons, 0)
  claim only_loads_differ(old self, self, hold, hold)

  // It only stops short if the barge is full, or the pile is gone.
  claim if @barge(hold).tons < tons {
    @barge(hold).is_full() or @ashore(@booking_of(hold.trip)) == 0
  }

  var barges = copy @tow(hold.trip).barges
  edit barge = barges[hold.position]
  barge.tons =
    tons.clamp(0, min(barge.hull.capacity(), barge.tons + @ashore(@booking_of(hold.trip))))
  @set_barges(hold.trip, barges)
}

// Moves as much of `tons` as one barge has and the other has room for, and returns how much that
// was. Cargo only moves between barges of the same booking.
pub fn Plan.shift(edit self, from: Hold, to: Hold, tons: Size) -> Int {
  claim 0 <= result <= tons
  claim @barge(from).tons == old @barge(from).tons - result
  claim @barge(to).tons == old @barge(to).tons + result
  claim every booking: Booking { @ashore(booking) == old @ashore(booking) }
  claim only_loads_differ(old self, self, from, to)

  // It only stops short if one barge is empty, or the other is full.
  claim if from == to or @booking_of(from.trip) != @booking_of(to.trip) {
    result == 0
  } else {
    result == tons or @barge(from).tons == 0 or @barge(to).is_full()
  }

  if from == to or @booking_of(from.trip) != @booking_of(to.trip) { return 0 }
  (source, target) = (@barge(from), @barge(to))
  moved = min(tons, min(source.tons, target.hull.capacity() - target.tons))
  @load(from, source.tons - moved)
  @load(to, target.tons + moved)
  moved
}

// Two plans differ in nothing but the tons in one tow's barges.
pub spec fn is_restowed(trip: Int, before: Plan, after: Plan) -> Bool {
  (was, now) = (before.tow(trip), after.tow(trip))
  same_apart_from(trip, before, after)
    and now.departure == was.departure
    and now.barges.map(barge => barge.hull) == was.barges.map(barge => barge.hull)
}

pub proof fn restowing_takes_only_what_is_available(trip: Int, before: Plan, after: Plan) {
  require is_restowed(trip, before, after)
  claim after.tow(trip).tons() <= before.available(trip)
}

// Puts exactly `tons` aboard a tow, trimmed level.
pub fn Plan.stow(edit self, trip: Int, tons: Int) {
  require tons <= @available(trip)
  claim @tow(trip).tons() == tons
  claim @tow(trip).is_level() and is_restowed(trip, old self, self)

  @set_barges(trip, trimmed(@tow(trip).barges, tons))
  proof room_goes_by_hulls(@tow(trip).barges, old @tow(trip).barges)
}

pub fn Plan.can_add_barge(self, trip: Int, hull: Hull) -> Bool {
  @tow(trip).barges.size < most_barges and @spare(hull) > 0
}

// The new barge is empty.
pub fn Plan.add_barge(edit self, trip: Int, hull: Hull) {
  spec was = old @tow(trip)
  claim @tow(trip).departure == was.departure and same_apart_from(trip, old self, self)
  claim if was.barges.size < most_barges and old @spare(hull) > 0 {
    @tow(trip).barges == was.barges + [Barge { hull, tons: 0 }]
  } else {
    self == old self
  }

  if not @can_add_barge(trip, hull) { return }
  @set_barges(trip, @tow(trip).barges + [Barge { hull, tons: 0 }])
}

// The barge's cargo goes back ashore. A tow keeps its last barge.
pub fn Plan.drop_barge(edit self, hold: Hold) {
  spec was = old @tow(hold.trip)
  claim @tow(hold.trip).departure == was.departure and same_apart_from(hold.trip, old self, self)
  claim if was.barges.size > 1 {
    @tow(hold.trip).barges == was.barges[..hold.position] + was.barges[hold.position + 1..]
  } else {
    self == old self
  }

  var barges = copy @tow(hold.trip).barges
  if barges.size == 1 { return }
  _ = barges.remove(hold.position)
  @set_barges(hold.trip, barges)
}
