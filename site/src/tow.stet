// One trip of a towboat: its booking, its barges' loads, and the time that it's ordered to leave.
import json { Json }
import ./barges {
  Barge, Hull, deepest_draft, greatest_draft, greatest_load, light_draft, room_at, squat,
  tons_aboard,
}
import ./bookings { BookingId }
import ./fleet { Boat }
import ./units { week }
import ./voyage { Call }

pub const most_barges = 9

// Departures are ordered on the half hour.
pub const departure_step = 30
pub const last_departure = week - departure_step

// A trip's serial tells it from the others that were first given to the same boat. That's
// `first_boat` once it has been handed over, and `boat` until then.
pub data Tow {
  boat: Boat,
  first_boat: Boat? = none,
  serial: Size,
  booking: BookingId,
  departure: Int,
  barges: List<Barge>,
}
  where boat.ready <= departure <= last_departure
    and departure % departure_step == 0
    and 1 <= barges.size <= most_barges

pub Tow is Json

// What a trip is known by from one plan to the next, whatever its name and whichever boat has it.
pub data Identity { first_boat: Boat, serial: Size }

pub fn Tow.identity(self) -> Identity {
  Identity { first_boat: @first_boat else @boat, serial: @serial }
}

pub fn Tow.tons(self) -> Int {
  claim never panics
  claim 0 <= result <= most_barges * greatest_load

  tons_aboard(@barges)
}

pub fn Tow.hulls(self) -> List<Hull> { @barges.map(barge => barge.hull) }

pub fn Tow.draft(self) -> Int { deepest_draft(@barges) }

pub fn Tow.water_needed(self) -> Int { @draft() + squat }

pub fn Tow.water_needed_at(self, call: Call) -> Int {
  if call.is_empty_run { light_draft + squat } else { @water_needed() }
}

// Its deepest barge sits as high as the loading tables allow for its load.
pub spec fn Tow.is_level(self) -> Bool {
  every limit in light_draft..=greatest_draft {
    if @tons() <= room_at(@barges, limit) { @draft() <= limit }
  }
}

// However its cargo is spread, a tow never carries more than the tables give for its draft.
pub proof fn no_stowage_beats_the_tables(tow: Tow, limit: Int) {
  require tow.draft() <= limit
  claim tow.tons() <= tow.barges.sum(barge => barge.hull.tons_at(limit))
}
