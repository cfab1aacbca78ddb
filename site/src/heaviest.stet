// The heaviest load that clears a whole trip.
//
// A heavier tow is slower, so it meets other queues and other water. On a rising river it may even
// clear where a lighter one wouldn't, which rules out a search by halves. But all the loads in one
// weight class have the same timetable, so it's enough to try each class once, heaviest first.
import ./barges { greatest_draft, light_draft, room_at, squat }
import ./fleet { Boat }
import ./passage { groundings, sailings, shallowest, water_found }
import ./plan { Plan }
import ./tow { Tow }
import ./traffic { timetable }
import ./voyage { Voyage, tons_per_class }
import ./water { Forecast }

// The most that a tow's present barges can carry from its present departure, out of the cargo that
// it has or that's ashore. It's none if no load at all gets through.
pub fn heaviest_load(plan: Plan, boat: Boat) -> Int? {
  claim if result is some(best) {
    0 <= best <= plan.available(boat) and can_clear(plan, boat, best)
  }

  claim every tons in 0..=plan.available(boat) {
    if can_clear(plan, boat, tons) { result is some(best) and tons <= best }
  }

  available = plan.available(boat)
  for weight_class in reverse 0..=available / tons_per_class {
    // No heavier class has a load that clears, so the first one found is the answer.
    invariant every tons in (weight_class + 1) * tons_per_class..=available {
      not can_clear(plan, boat, tons)
    }

    room = room_in_class(plan, boat, weight_class) else continue
    lightest = weight_class * tons_per_class
    if room >= lightest {
      return min(min(room, available), lightest + tons_per_class - 1)
    }
  }

  none
}

spec fn can_clear(plan: Plan, boat: Boat, tons: Int) -> Bool {
  room_in_class(plan, boat, tons / tons_per_class) is some(room) and tons <= room
}

// The tons that would float over every shoal, if the tow sailed at this class's pace.
fn room_in_class(plan: Plan, boat: Boat, weight_class: Int) -> Int? {
  tow = plan.tow(boat)
  var trial = sailings(plan)
  trial[Int(boat)] = tow.sailing_in(weight_class)
  draft = safe_draft(timetable(trial)[Int(boat)], plan.forecast)
  if draft < light_draft { none } else { room_at(tow.barges, draft) }
}

// The deepest that a barge may sit on this voyage.
pub fn safe_draft(voyage: Voyage, forecast: Forecast) -> Int {
  claim every call in voyage.calls {
    if call.place.kind == :shoal { result + squat <= forecast.depth(call.place, call.arrives) }
  }

  call = shallowest(voyage, forecast) else return greatest_draft
  water_found(forecast, call) - squat
}

// The search and the remarks never disagree about whether a tow gets through.
pub proof fn safe_means_no_grounding(tow: Tow, voyage: Voyage, forecast: Forecast) {
  claim groundings(tow, voyage, forecast).is_empty()
    == (tow.draft() <= safe_draft(voyage, forecast))
}
