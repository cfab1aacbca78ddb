// Makes a plan of the opening bookings, for a fresh sheet or for an old save.
part of plan

// The plan that a fresh sheet has.
pub fn first_draft() -> Plan {
  Plan.of(opening_tows, ForecastToTry.issued.forecast())
    else panic("the first draft has more cargo or barges than there are")
}

// The opening bookings, with one trip of her own for each boat. Returns none if the tows have more
// cargo than is booked, or more barges than are owned.
fn Plan.of(tows: [Tow; 6], forecast: Forecast) -> Plan? {
  (bookings, hulls) = (opening_by_id(), hulls_by_boat(tows))
  var piles = [0; most_bookings]
  for id in 0..most_bookings {
    piles[id] = tons_booked(bookings, id) - tons_loaded(tows, id)
  }

  for i, tow in tows {
    if Int(tow.boat) != i or tow.first_boat is not none { return none }
    if not bookings.has(tow.booking) { return none }
  }

  if piles.any(pile => pile < 0) { return none }
  if Hull.all.any(hull => hulls_in_use(hulls, hull) > hull.owned) { return none }
  Plan { bookings, piles, hulls, tows, forecast }
}

fn opening_by_id() -> Map<BookingId, Booking> {
  claim every id: BookingId { result.get(id) == opening_bookings.get(id) }
  claim every id, one in result {
    every other_id, other in result { id == other_id or not is_same_name(one.name, other.name) }
  }

  prove every one in 0..5 {
    every other in 0..5 {
      if one != other {
        not is_same_name(opening_bookings[one].name, opening_bookings[other].name)
      }
    }
  } by {
    opening_names_differ(one, other)
  }

  var found = Map<BookingId, Booking>()
  for id, booking in opening_bookings { found[id] = booking }
  found
}

// The barges of six tows, which are one for each boat.
fn hulls_by_boat(tows: [Tow]) -> [List<Hull>; 6] {
  [
    tows[0].hulls(),
    tows[1].hulls(),
    tows[2].hulls(),
    tows[3].hulls(),
    tows[4].hulls(),
    tows[5].hulls(),
  ]
}
