// Puts the plan, the traffic and the water together, to judge whether a tow gets through.
import ./barges { squat }
import ./plan { Plan }
import ./tow { Tow }
import ./traffic { take_turns, timetable, wait_only_for_others }
import ./voyage { Call, Sailing, Voyage }
import ./water { Forecast }
import ./river { Place }

pub fn sailings(plan: Plan) -> List<Sailing> { plan.tows.map(tow => tow.sailing()) }

// Every tow's voyage, in the order of the trips. No time is stored anywhere, so when a plan comes
// back, so do all of its times.
pub fn voyages(plan: Plan) -> List<Voyage> {
  claim result.size == plan.tows.size
  claim every trip in 0..plan.tows.size {
    result[trip].sailing == plan.tow(trip).sailing() and result[trip].is_over()
  }

  claim take_turns(result) and wait_only_for_others(result)
  claim terminates

  timetable(sailings(plan))
}

// The water that a tow finds, at the minute when it really gets there.
pub fn water_found(forecast: Forecast, call: Call) -> Int {
  forecast.depth(call.place, call.arrives)
}

// Some barge needs more water than a shoal has, at the minute when the tow gets there.
pub spec fn touches_bottom(tow: Tow, call: Call, forecast: Forecast) -> Bool {
  call.place.kind == :shoal and any barge in tow.barges {
    forecast.depth(call.place, call.arrives) < barge.draft() + squat
  }
}

// The tow floats over every shoal, when the whole plan is sailed as the sheet would draw it.
pub spec fn stays_afloat(plan: Plan, trip: Int) -> Bool {
  every call in voyages(plan)[trip].calls {
    not touches_bottom(plan.tow(trip), call, plan.forecast)
  }
}

// The tow touches bottom at this shoal, when the whole plan is sailed.
pub spec fn is_aground(plan: Plan, trip: Int, shoal: Place) -> Bool {
  opaque

  any call in voyages(plan)[trip].calls {
    call.place == shoal and touches_bottom(plan.tow(trip), call, plan.forecast)
  }
}

// It does so in this very minute.
pub spec fn grounds_at(plan: Plan, trip: Int, shoal: Place, time: Int) -> Bool {
  any call in voyages(plan)[trip].calls {
    call.place == shoal
      and call.arrives == time
      and touches_bottom(plan.tow(trip), call, plan.forecast)
  }
}

// The shoals where a tow would touch bottom.
pub fn groundings(tow: Tow, voyage: Voyage, forecast: Forecast) -> List<Call> {
  claim every call in voyage.calls { result.has(call) == touches_bottom(tow, call, forecast) }
  claim every call in result { voyage.calls.has(call) }

  needed = tow.water_needed()
  voyage.calls.filter(call => call.place.kind == :shoal and water_found(forecast, call) < needed)
}

// The shoal that has the least water when the tow gets to it.
pub fn shallowest(voyage: Voyage, forecast: Forecast) -> Call? {
  voyage.calls.filter(call => call.place.kind == :shoal).min_by(call => water_found(forecast, call))
}
