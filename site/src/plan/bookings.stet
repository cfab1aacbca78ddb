// Adding, changing and cancelling bookings.
part of plan

// A new booking is all ashore.
pub fn Plan.book(edit self, booking: Booking) -> BookingId {
  spec was = old self
  claim fails
    == ((every id: BookingId { was.bookings.has(id) })
      or any _, other in was.bookings { is_same_name(other.name, booking.name) })
  claim if fails {
    identical(self, was)
  } else {
    not was.bookings.has(result)
      and @bookings.get(result) == booking
      and @ashore(result) == booking.tons
      and @tows == was.tows
      and only_booking_differs(result, was, self)
  }

  for id in 0..most_bookings {
    if @bookings.has(id) { continue }
    @set_booking(id, booking)
    return id
  }

  fail Refusal.too_many
}

// Its trips keep their loads and departures, and follow it to any new docks.
pub fn Plan.rebook(edit self, id: BookingId, booking: Booking) {
  require @bookings.has(id)
  spec was = old self
  claim fails
    == (booking.tons < was.loaded(id) or any other_id, other in was.bookings {
      other_id != id and is_same_name(other.name, booking.name)
    })

  claim if fails {
    identical(self, was)
  } else {
    @bookings.get(id) == booking and @tows == was.tows and only_booking_differs(id, was, self)
  }

  @set_booking(id, booking)
}

fn Plan.set_booking(edit self, id: BookingId, booking: Booking) {
  for other_id, other in @bookings {
    if other_id != id and is_same_name(other.name, booking.name) {
      fail Refusal.name_taken(other.name)
    }
  }

  loaded = @loaded(id)
  if booking.tons < loaded { fail Refusal.fewer_than_loaded(loaded) }
  @bookings[id] = booking
  @piles[id] = booking.tons - loaded
}

// Its trips go with it.
pub fn Plan.cancel_booking(edit self, id: BookingId) {
  spec was = old self
  claim not @bookings.has(id) and only_booking_differs(id, was, self)
  claim @tows == was.tows.filter(tow => tow.booking != id)

  @tows.retain(tow => tow.booking != id)
  @bookings.retain((other, _) => other != id)
  @piles[id] = 0
}

// Two plans have the same forecast and barges, and each other booking with the same tons ashore.
spec fn only_booking_differs(id: BookingId, before: Plan, after: Plan) -> Bool {
  after.forecast == before.forecast and after.hulls == before.hulls and every other: BookingId {
    other == id
      or (after.bookings.get(other) == before.bookings.get(other)
        and after.ashore(other) == before.ashore(other))
  }
}
