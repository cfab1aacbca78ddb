// Loading a barge, shifting cargo between barges, and trimming a tow level.
part of plan

// Puts other loads in a tow's present barges, and settles up with the pile on the bank. A change
// that takes barges away, as `drop_barge` and `remove_trip` do, settles the pile itself.
fn Plan.set_barges(edit self, trip: Int, barges: List<Barge>) {
  proved require tons_aboard(barges) <= @available(trip)
  proved require barges.map(barge => barge.hull) == @tow(trip).hulls()

  @piles[@tows[trip].booking] += tons_aboard(@tows[trip].barges) - tons_aboard(barges)
  @tows[trip].barges = barges
}

// One barge's place in the plan. Positions count from zero.
pub data Hold { trip: Int, position: Int }

pub fn Plan.barge(self, hold: Hold) -> Barge { @tow(hold.trip).barges[hold.position] }

// Every barge that carries a booking, in any of its tows.
pub fn Plan.holds(self, id: BookingId) -> List<Hold> {
  @trips_for(id)
    .flat_map(trip => List.filled_by(@tow(trip).barges.size, position => Hold { trip, position }))
}

// Two plans have the same trips, departures and hulls, and the same load in all but two holds.
spec fn only_loads_differ(before: Plan, after: Plan, one: Hold, other: Hold) -> Bool {
  same_trips(before, after) and every trip in 0..before.tows.size {
    (was, now) = (before.tow(trip), after.tow(trip))
    now.departure == was.departure
      and now.barges.size == was.barges.size
      and every position, barge in now.barges {
        hold = Hold { trip, position }
        barge.hull == was.barges[position].hull
          and (hold == one or hold == other or barge.tons == was.barges[position].tons)
      }
  }
}

// Brings a barge as near to `tons` as its hull and the pile on the bank allow.
pub fn Plan.load(edit self, hold: Hold, tons: Int) {
  // Loading one tow never takes cargo off another, and never puts on more than was asked for.
  claim every other in 0..@tows.size { other == hold.trip or @tow(other) == old @tow(other) }
  claim @barge(hold).tons <= max(tons, 0)
  claim only_loads_differ(old self, self, hold, hold)

  // It only stops short if the barge is full, or the pile is gone.
  claim if @barge(hold).tons < tons {
    @barge(hold).is_full() or @ashore(@tow(hold.trip).booking) == 0
  }

  var barges = copy @tow(hold.trip).barges
  edit barge = barges[hold.position]
  barge.tons =
    tons.clamp(0, min(barge.hull.capacity(), barge.tons + @ashore(@tow(hold.trip).booking)))
  @set_barges(hold.trip, barges)
}

// Moves as much of `tons` as one barge has and the other has room for, and returns how much that
// was. Cargo only moves between barges of the same booking.
pub fn Plan.shift(edit self, from: Hold, to: Hold, tons: Size) -> Int {
  claim 0 <= result <= tons
  claim @barge(from).tons == old @barge(from).tons - result
  claim @barge(to).tons == old @barge(to).tons + result
  claim every id: BookingId { @ashore(id) == old @ashore(id) }
  claim only_loads_differ(old self, self, from, to)

  // It only stops short if one barge is empty, or the other is full.
  claim if from == to or @tow(from.trip).booking != @tow(to.trip).booking {
    result == 0
  } else {
    result == tons or @barge(from).tons == 0 or @barge(to).is_full()
  }

  if from == to or @tow(from.trip).booking != @tow(to.trip).booking { return 0 }
  (source, target) = (@barge(from), @barge(to))
  moved = min(tons, min(source.tons, target.hull.capacity() - target.tons))
  @load(from, source.tons - moved)
  @load(to, target.tons + moved)
  moved
}

// Two plans differ in nothing but the tons in one tow's barges.
pub spec fn is_restowed(trip: Int, before: Plan, after: Plan) -> Bool {
  (was, now) = (before.tow(trip), after.tow(trip))
  same_apart_from(trip, before, after)
    and now.departure == was.departure
    and now.hulls() == was.hulls()
}

pub proof fn restowing_takes_only_what_is_available(trip: Int, before: Plan, after: Plan) {
  require 0 <= trip < before.tows.size and is_restowed(trip, before, after)
  claim after.tow(trip).tons() <= before.available(trip)

  id = before.tow(trip).booking

  // The other trips add the same tons to both totals.
  prove after.tows == before.tows[..trip] + [after.tows[trip]] + before.tows[trip + 1..]
  prove before.tows == before.tows[..trip] + [before.tows[trip]] + before.tows[trip + 1..]
  prove tons_loaded(after.tows, id) - after.tow(trip).tons()
    == tons_loaded(before.tows, id) - before.tow(trip).tons()
}

// Puts exactly `tons` aboard a tow, trimmed level.
pub fn Plan.stow(edit self, trip: Int, tons: Int) {
  require tons <= @available(trip)
  claim @tow(trip).tons() == tons
  claim @tow(trip).is_level() and is_restowed(trip, old self, self)

  @set_barges(trip, trimmed(@tow(trip).barges, tons))
  proof room_goes_by_hulls(@tow(trip).barges, old @tow(trip).barges)
}
