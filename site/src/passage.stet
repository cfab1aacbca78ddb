// Puts the plan, the traffic and the water together, to judge whether a tow gets through.
import ./barges { light_draft, squat }
import ./bookings { most_tons }
import ./plan { Plan, is_restowed }
import ./tow { Tow }
import ./traffic { begin_in_order, take_turns, timetable, wait_only_for_others }
import ./voyage { Call, Sailing, Voyage, pace, tons_per_class }
import ./water { Forecast }
import ./river { Place, route }

pub fn sailing(plan: Plan, trip: Int) -> Sailing {
  require 0 <= trip < plan.tows.size
  claim never panics
  spec booking = plan.booking_of(trip)
  spec tow = plan.tow(trip)
  claim result.follows == plan.follows(trip)
  claim result.route[result.loads_at..] == route(booking.from, booking.to)

  // A later trip opens with a run from where the one before it is unloaded, at the pace for 0 t.
  claim if plan.follows(trip) and plan.booking_of(trip - 1).to != booking.from {
    lies_at = plan.booking_of(trip - 1).to
    result.route[..result.loads_at] == route(lies_at, booking.from)
      and result.empty_pace == if booking.from.mile < lies_at.mile { 6 } else { 12 }
  } else {
    result.loads_at == 0
  }

  claim result.departure == tow.departure and result.barges == tow.barges.size

  // A mile takes 6 minutes down or 12 up, and a minute more for each full thousand tons.
  claim result.pace
    == (if booking.to.mile < booking.from.mile { 6 } else { 12 }) + tow.tons() / 1000

  sailing_in(plan, trip, plan.tow(trip).tons() / tons_per_class)
}

// A restowed tow changes nothing about how the others set out, or about its own route.
pub proof fn restowing_changes_only_pace(
  trip: Int,
  before: Plan,
  after: Plan,
  other: Int,
  weight_class: Int,
) {
  require is_restowed(trip, before, after) and 0 <= other < before.tows.size
  require 0 <= weight_class <= most_tons / tons_per_class
  claim sailing_in(after, other, weight_class) == sailing_in(before, other, weight_class)

  // A route goes by the trip's own booking, and that of any trip before it.
  prove after.follows(other) == before.follows(other)
  prove identical(after.booking_of(other), before.booking_of(other))
  prove other == 0 or identical(after.booking_of(other - 1), before.booking_of(other - 1))
}

// How a tow would sail with a load of some other weight class.
pub fn sailing_in(plan: Plan, trip: Int, weight_class: Int) -> Sailing {
  require 0 <= trip < plan.tows.size and 0 <= weight_class <= most_tons / tons_per_class
  claim never panics

  (tow, booking) = (plan.tow(trip), plan.booking_of(trip))
  follows = plan.follows(trip)
  lies_at = if follows { plan.booking_of(trip - 1).to } else { booking.from }
  empty_run = if lies_at == booking.from { List<Place>() } else { route(lies_at, booking.from) }
  Sailing {
    route: empty_run + route(booking.from, booking.to),
    departure: tow.departure,
    barges: tow.barges.size,
    pace: pace(booking.is_upbound(), weight_class),
    follows,
    loads_at: empty_run.size,
    empty_pace: pace(booking.from.mile > lies_at.mile, 0),
  }
}

pub fn sailings(plan: Plan) -> List<Sailing> {
  claim result.size == plan.tows.size
  claim never panics
  claim every trip, it in result { it == sailing(plan, trip) }

  List.filled_by(plan.tows.size, trip => sailing(plan, trip))
}

// Every tow's voyage, in the order of the trips. No time is stored anywhere, so when a plan comes
// back, so do all of its times.
pub fn voyages(plan: Plan) -> List<Voyage> {
  claim result.size == plan.tows.size
  claim every trip in 0..plan.tows.size {
    result[trip].sailing == sailing(plan, trip) and result[trip].is_over()
  }

  claim take_turns(result) and wait_only_for_others(result) and begin_in_order(result)
  claim terminates

  timetable(sailings(plan))
}

// The water that a tow finds, at the minute when it really gets there.
pub fn water_found(forecast: Forecast, call: Call) -> Int {
  forecast.depth(call.place, call.arrives)
}

// Some barge needs more water than a shoal has, at the minute when the tow gets there.
pub spec fn touches_bottom(tow: Tow, call: Call, forecast: Forecast) -> Bool {
  call.place.kind == :shoal and any barge in tow.barges {
    forecast.depth(call.place, call.arrives)
      < squat + if call.is_empty_run { light_draft } else { barge.draft() }
  }
}

// The tow floats over every shoal, when the whole plan is sailed as the sheet would draw it.
pub spec fn stays_afloat(plan: Plan, trip: Int) -> Bool {
  every call in voyages(plan)[trip].calls {
    not touches_bottom(plan.tow(trip), call, plan.forecast)
  }
}

// The tow touches bottom at this shoal, when the whole plan is sailed.
pub spec fn is_aground(plan: Plan, trip: Int, shoal: Place) -> Bool {
  opaque

  any call in voyages(plan)[trip].calls {
    call.place == shoal and touches_bottom(plan.tow(trip), call, plan.forecast)
  }
}

// It does so in this very minute.
pub spec fn grounds_at(plan: Plan, trip: Int, shoal: Place, time: Int) -> Bool {
  any call in voyages(plan)[trip].calls {
    call.place == shoal
      and call.arrives == time
      and touches_bottom(plan.tow(trip), call, plan.forecast)
  }
}

// The shoals where a tow would touch bottom.
pub fn groundings(tow: Tow, voyage: Voyage, forecast: Forecast) -> List<Call> {
  claim every call in voyage.calls { result.has(call) == touches_bottom(tow, call, forecast) }
  claim every call in result { voyage.calls.has(call) }

  prove every call in voyage.calls {
    if call.is_empty_run { not touches_bottom(tow, call, forecast) }
  }

  needed = tow.water_needed()
  prove every call in voyage.calls {
    touches_bottom(tow, call, forecast)
      == (call.place.kind == :shoal
        and not call.is_empty_run
        and water_found(forecast, call) < needed)
  }

  voyage.calls.filter(call => is_loaded_at_shoal(call) and water_found(forecast, call) < needed)
}

pub data Grounding { trip: Int, place: Place, time: Int }

// Every grounding on the sheet, in the order of the trips.
pub fn groundings_in(plan: Plan) -> List<Grounding> {
  claim every it in result {
    0 <= it.trip < plan.tows.size and grounds_at(plan, it.trip, it.place, it.time)
  }

  claim every trip in 0..plan.tows.size {
    every call in voyages(plan)[trip].calls {
      if touches_bottom(plan.tow(trip), call, plan.forecast) {
        result.has(Grounding { trip, place: call.place, time: call.arrives })
      }
    }
  }

  claim every trip in 0..plan.tows.size {
    every shoal: Place {
      mention(result, trip, shoal) == is_aground(plan, trip, shoal)
    }
  }

  all = voyages(plan)
  var found = List<Grounding>()
  for trip, voyage in all {
    invariant every it in found {
      0 <= it.trip < plan.tows.size and grounds_at(plan, it.trip, it.place, it.time)
    }

    invariant every earlier in 0..trip {
      every call in all[earlier].calls {
        if touches_bottom(plan.tow(earlier), call, plan.forecast) {
          found.has(Grounding { trip: earlier, place: call.place, time: call.arrives })
        }
      }
    }

    aground = groundings(plan.tow(trip), voyage, plan.forecast)
    spec was = found
    found.append(aground.map(call => Grounding { trip, place: call.place, time: call.arrives }))
    prove every it in was { found.has(it) }
    prove every call in aground {
      found.has(Grounding { trip, place: call.place, time: call.arrives })
    }
  }

  found
}

pub spec fn mention(found: [Grounding], trip: Int, place: Place) -> Bool {
  any it in found { it.trip == trip and it.place == place }
}

// The shoal that has the least water when the tow gets to it with its load.
pub fn shallowest(voyage: Voyage, forecast: Forecast) -> Call? {
  voyage.calls.filter(is_loaded_at_shoal).min_by(call => water_found(forecast, call))
}

// No other call can ground, since an empty barge floats even with the gauge at zero.
fn is_loaded_at_shoal(call: Call) -> Bool { call.place.kind == :shoal and not call.is_empty_run }
