// A towboat with its barges, and the time that it's ordered to leave.
import json { Json }
import ./barges {
  Barge, deepest_draft, greatest_draft, greatest_load, light_draft, room_at, squat, tons_aboard,
}
import ./fleet { Boat }
import ./river
import ./units { week }
import ./voyage { Sailing, pace, tons_per_class }

pub const most_barges = 9

// Departures are ordered on the half hour.
pub const departure_step = 30
pub const last_departure = week - departure_step

pub data Tow { key boat: Boat, departure: Int, barges: List<Barge> }
  where boat.ready <= departure <= last_departure
    and departure % departure_step == 0
    and 1 <= barges.size <= most_barges

pub Tow is Json

pub fn Tow.tons(self) -> Int {
  claim never panics
  claim 0 <= result <= most_barges * greatest_load

  tons_aboard(@barges)
}

pub fn Tow.draft(self) -> Int { deepest_draft(@barges) }

pub fn Tow.water_needed(self) -> Int { @draft() + squat }

// Its deepest barge sits as high as the loading tables allow for its load.
pub spec fn Tow.is_level(self) -> Bool {
  every limit in light_draft..=greatest_draft {
    if @tons() <= room_at(@barges, limit) { @draft() <= limit }
  }
}

pub fn Tow.sailing(self) -> Sailing {
  claim result.route == river.route(@boat.booking.from, @boat.booking.to)
  claim result.departure == @departure and result.barges == @barges.size

  // A mile takes 6 minutes down or 12 up, and a minute more for each full thousand tons.
  claim result.pace
    == (if @boat.booking.to.mile < @boat.booking.from.mile { 6 } else { 12 }) + @tons() / 1000

  @sailing_in(@tons() / tons_per_class)
}

// How this tow would sail with a load of some other weight class.
pub fn Tow.sailing_in(self, weight_class: Int) -> Sailing {
  booking = @boat.booking
  Sailing {
    route: river.route(booking.from, booking.to),
    departure: @departure,
    barges: @barges.size,
    pace: pace(booking.is_upbound(), weight_class),
  }
}

// However its cargo is spread, a tow never carries more than the tables give for its draft.
pub proof fn no_stowage_beats_the_tables(tow: Tow, limit: Int) {
  require tow.draft() <= limit
  claim tow.tons() <= tow.barges.sum(barge => barge.hull.tons_at(limit))
}
