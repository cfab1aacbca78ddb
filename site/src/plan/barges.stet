// Adding and dropping the barges that a boat keeps all week.
part of plan

pub fn Plan.hulls_of(self, boat: Boat) -> [Hull] { @hulls[Int(boat)] }

pub fn Plan.spare(self, hull: Hull) -> Int { hull.owned - hulls_in_use(@hulls, hull) }

pub fn Plan.can_add_barge(self, boat: Boat, hull: Hull) -> Bool {
  @hulls_of(boat).size < most_barges and @spare(hull) > 0
}

// Two plans differ in nothing but one boat's barges.
spec fn only_barges_differ(boat: Boat, before: Plan, after: Plan) -> Bool {
  same_trips(before, after)
    and (every other: Boat {
      other == boat or after.hulls_of(other) == before.hulls_of(other)
    })
    and every trip, was in before.tows {
      now = after.tows[trip]
      now.departure == was.departure and (was.boat == boat or now.barges == was.barges)
    }
}

// The new barge is empty, on each of the boat's trips.
pub fn Plan.add_barge(edit self, boat: Boat, hull: Hull) {
  spec was = old self
  claim only_barges_differ(boat, was, self)
  claim if was.hulls_of(boat).size < most_barges and was.spare(hull) > 0 {
    @hulls_of(boat) == was.hulls_of(boat) + [hull] and every trip, tow in was.tows {
      tow.boat != boat or @tows[trip].barges == tow.barges + [Barge { hull, tons: 0 }]
    }
  } else {
    self == was
  }

  if not @can_add_barge(boat, hull) { return }
  @hulls[Int(boat)].push(hull)
  for edit tow in @tows {
    if tow.boat == boat { tow.barges.push(Barge { hull, tons: 0 }) }
  }

  // No trip's tons have changed, so nor has any booking's total.
  prove every trip, tow in was.tows { @tows[trip].tons() == tow.tons() }
  prove every id in 0..most_bookings { tons_loaded(@tows, id) == tons_loaded(was.tows, id) }
}

// Its cargo on each trip goes back to that trip's booking. A boat keeps her last barge.
pub fn Plan.drop_barge(edit self, boat: Boat, position: Int) {
  spec was = old self
  claim only_barges_differ(boat, was, self)
  claim if was.hulls_of(boat).size > 1 {
    @hulls_of(boat) == was.hulls_of(boat)[..position] + was.hulls_of(boat)[position + 1..]
      and every trip, tow in was.tows {
        tow.boat != boat
          or @tows[trip].barges == tow.barges[..position] + tow.barges[position + 1..]
      }
  } else {
    self == was
  }

  if @hulls_of(boat).size == 1 { return }
  _ = @hulls[Int(boat)].remove(position)
  for trip in 0..@tows.size {
    invariant @tows.size == was.tows.size and @piles.all(pile => pile >= 0)
    invariant every id in 0..most_bookings {
      tons_loaded(@tows, id) + @piles[id] == tons_booked(@bookings, id)
    }

    invariant every i, tow in was.tows {
      @tows[i].identity() == tow.identity()
        and @tows[i].boat == tow.boat
        and @tows[i].booking == tow.booking
        and @tows[i].departure == tow.departure
        and @tows[i].barges
          == if i < trip and tow.boat == boat {
            tow.barges[..position] + tow.barges[position + 1..]
          } else {
            tow.barges
          }
    }

    if @tows[trip].boat != boat { continue }
    dropped = @tows[trip].barges.remove(position)
    @piles[@tows[trip].booking] += dropped.tons
  }
}
