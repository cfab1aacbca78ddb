// All that the dispatcher decides. Everything else on the sheet is worked out from a Plan.
//
// This file says what a plan is, what always holds of it, and how to read it. Apart from the
// forecast's, each kind of change has a part of its own in plan/.
import json { Json }
import ./barges { Barge, Hull, greatest_draft, room_at, room_goes_by_hulls, tons_aboard, trimmed }
import ./bookings { Booking, BookingId, Refusal, is_same_name, most_bookings }
import ./fleet { Boat }
import ./old_save { PlanV1, booking_carried_by }
import ./opening_week { ForecastToTry, opening_bookings, opening_names_differ, opening_tows }
import ./tow { Identity, Tow, departure_step, last_departure, most_barges }
import ./water { Forecast, Stage }

part plan/loads, plan/barges, plan/trips, plan/bookings, plan/opening, plan/upgrade

pub const most_trips = 3

// `piles` has the tons left ashore for each booking's id, and `hulls` has each boat's barges.
pub type Plan {
  pub readonly bookings: Map<BookingId, Booking>,
  piles: [Int; most_bookings],
  hulls: [List<Hull>; 6],
  pub readonly tows: List<Tow>,
  pub readonly forecast: Forecast,
}
  claim every boat in Boat.all { @tows.count(tow => tow.boat == boat) <= most_trips }
  // The trips are listed by boat, and then in the order that she makes them.
  // allow(slow-guard): the claim above keeps them to 18.
  claim every later, tow in @tows {
    every earlier in 0..later { Int(@tows[earlier].boat) <= Int(tow.boat) }
  }
  // No trip can be taken for another.
  // allow(slow-guard): there are at most 18 trips.
  claim every later, tow in @tows {
    every earlier in 0..later { @tows[earlier].identity() != tow.identity() }
  }
  // Each trip carries a booking that stands, in the barges that its boat keeps all week.
  claim every tow in @tows {
    @bookings.has(tow.booking) and tow.hulls() == @hulls[Int(tow.boat)]
  }
  claim every kept in @hulls { 1 <= kept.size <= most_barges }
  // allow(slow-guard): there are only 12 ids.
  claim every id, one in @bookings {
    every other_id, other in @bookings { id == other_id or not is_same_name(one.name, other.name) }
  }
  // Tons loaded plus tons left ashore always equal tons booked.
  claim every id in 0..most_bookings {
    tons_loaded(@tows, id) + @piles[id] == tons_booked(@bookings, id)
  }
  // Nobody loads cargo that isn't there, or uses a barge that the company doesn't own.
  claim every pile in @piles { pile >= 0 }
  claim every hull in Hull.all { hulls_in_use(@hulls, hull) <= hull.owned }

fn tons_loaded(tows: [Tow], id: Int) -> Int {
  tows.sum(tow => if tow.booking == id { tow.tons() } else { 0 })
}

fn tons_booked(bookings: Map<BookingId, Booking>, id: BookingId) -> Int {
  bookings.get(id)?.tons else 0
}

fn hulls_in_use(hulls: [List<Hull>; 6], hull: Hull) -> Int {
  hulls.sum(kept => kept.count(it => it == hull))
}

pub fn Plan.booking(self, id: BookingId) -> read Booking { @bookings[id] }

// A trip is known by its place in `tows`.
pub fn Plan.tow(self, trip: Int) -> read Tow { @tows[trip] }

pub fn Plan.trips(self) -> List<Int> {
  claim result.size == @tows.size and every i, trip in result { trip == i }
  claim every trip in 0..@tows.size { result.has(trip) }

  List.filled_by(@tows.size, trip => trip)
}

pub fn Plan.find_trip(self, identity: Identity) -> Int? {
  @tows.find_where(tow => tow.identity() == identity)
}

pub fn Plan.booking_of(self, trip: Int) -> read Booking { @booking(@tows[trip].booking) }

pub fn Plan.trips_for(self, id: BookingId) -> List<Int> {
  @trips().filter(trip => @tows[trip].booking == id)
}

pub fn Plan.trips_of(self, boat: Boat) -> List<Int> {
  @trips().filter(trip => @tows[trip].boat == boat)
}

// Its boat has another trip to make first, which is the one listed before it.
pub fn Plan.follows(self, trip: Int) -> Bool {
  trip > 0 and @tows[trip - 1].boat == @tows[trip].boat
}

pub fn Plan.name_of(self, trip: Int) -> Text {
  boat = @tows[trip].boat
  earlier = @tows[..trip].count(tow => tow.boat == boat)
  if earlier == 0 { boat.title } else { "{boat.title} ({earlier + 1})" }
}

pub fn Plan.names_of(self, trips: [Int]) -> Text { trips.map(trip => @name_of(trip)).join(" and ") }

pub fn Plan.loaded(self, id: BookingId) -> Int {
  claim never panics

  // Every barge's tons count once, toward its own booking.
  claim result
    == @tows.sum(tow => if tow.booking == id { tow.barges.sum(barge => barge.tons) } else { 0 })

  tons_loaded(@tows, id)
}

pub fn Plan.ashore(self, id: BookingId) -> Int {
  claim result >= 0
  claim if @bookings.get(id) is some(booking) { @loaded(id) + result == booking.tons }

  @piles[id]
}

// The most cargo that a tow could have, without taking any from another.
pub fn Plan.available(self, trip: Int) -> Int { @tow(trip).tons() + @ashore(@tow(trip).booking) }

// Two plans have the same forecast and bookings, and the same boats make the same trips for them.
spec fn same_trips(before: Plan, after: Plan) -> Bool {
  after.forecast == before.forecast
    and identical(after.bookings, before.bookings)
    and after.tows.size == before.tows.size
    and every trip, was in before.tows {
      now = after.tows[trip]
      now.boat == was.boat and now.identity() == was.identity() and now.booking == was.booking
    }
}

// Two plans differ in nothing but one trip's departure and loads.
pub spec fn same_apart_from(trip: Int, before: Plan, after: Plan) -> Bool {
  same_trips(before, after) and after.hulls == before.hulls and every other in 0..before.tows.size {
    other == trip or after.tow(other) == before.tow(other)
  }
}

pub fn Plan.set_forecast(edit self, forecast: Forecast) {
  claim identical(self, Plan { ..old self, forecast })

  @forecast = forecast
}

pub fn Plan.set_reading(edit self, midnight: Int, stage: Stage) {
  claim identical(self, Plan { ..old self, forecast: @forecast })
  claim every i, was in old @forecast.readings {
    @forecast.readings[i] == if i == midnight { stage } else { was }
  }

  @forecast.readings[midnight] = stage
}
