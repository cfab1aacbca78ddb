// The heaviest load that clears a whole trip.
//
// A heavier tow is slower, so it meets other queues and other water. On a rising river it may even
// clear where a lighter one wouldn't, which rules out a search by halves. But all the loads in one
// weight class have the same timetable, so it's enough to try each class once, heaviest first.
import ./barges { greatest_draft, light_draft, room_at, room_goes_by_hulls, squat }
import ./passage {
  groundings, restowing_changes_only_pace, sailing, sailing_in, sailings, shallowest, stays_afloat,
  touches_bottom, voyages, water_found,
}
import ./plan { Plan, is_restowed, restowing_takes_only_what_is_available }
import ./tow { Tow, no_stowage_beats_the_tables }
import ./traffic { timetable }
import ./voyage { Voyage, tons_per_class }
import ./water { Forecast }

// The most that a tow's present barges can carry from its present departure, out of the cargo that
// it has or that's ashore. There's always an answer, since an empty barge floats with the gauge at
// zero.
pub fn heaviest_load(plan: Plan, trip: Int) -> Int {
  claim 0 <= result <= min(plan.available(trip), room_at(plan.tow(trip).barges, greatest_draft))

  // The answer gets through, when it's really loaded and trimmed level.
  claim every loaded: Plan {
    if is_restowed(trip, plan, loaded)
        and loaded.tow(trip).is_level()
        and result == loaded.tow(trip).tons()
        and voyages(loaded) returns _ {
      stays_afloat(loaded, trip)
    }
  }

  // Nothing heavier does, however it's spread over the barges.
  claim every loaded: Plan {
    if is_restowed(trip, plan, loaded) and stays_afloat(loaded, trip) {
      loaded.tow(trip).tons() <= result
    }
  }

  available = min(plan.available(trip), room_at(plan.tow(trip).barges, greatest_draft))
  prove every loaded: Plan {
    if is_restowed(trip, plan, loaded) { loaded.tow(trip).tons() <= available }
  } by {
    restowing_takes_only_what_is_available(trip, plan, loaded)
    no_stowage_beats_the_tables(loaded.tow(trip), greatest_draft)
    room_goes_by_hulls(loaded.tow(trip).barges, plan.tow(trip).barges)
  }

  prove available >= 0
  var weight_class = available / tons_per_class
  loop {
    invariant 0 <= weight_class <= available / tons_per_class

    // No heavier class has a load that clears, so the first one found is the answer.
    invariant every loaded: Plan {
      if is_restowed(trip, plan, loaded) and stays_afloat(loaded, trip) {
        loaded.tow(trip).tons() < (weight_class + 1) * tons_per_class
      }
    }

    room = room_in_class(plan, trip, weight_class)
    lightest = weight_class * tons_per_class
    if room >= lightest {
      return min(min(room, available), lightest + tons_per_class - 1)
    }

    weight_class -= 1
  }
}

// The tons that would float over every shoal, if the tow sailed at this class's pace.
fn room_in_class(plan: Plan, trip: Int, weight_class: Int) -> Int {
  claim 0 <= result <= room_at(plan.tow(trip).barges, greatest_draft)
  claim every loaded: Plan {
    if is_restowed(trip, plan, loaded)
        and loaded.tow(trip).tons() / tons_per_class == weight_class {
      is_limit_for(result, loaded, trip)
    }
  }

  tow = plan.tow(trip)
  var trial = sailings(plan)
  trial[trip] = sailing_in(plan, trip, weight_class)
  draft = safe_draft(timetable(trial)[trip], plan.forecast)
  prove every loaded: Plan {
    if is_restowed(trip, plan, loaded)
        and loaded.tow(trip).tons() / tons_per_class == weight_class {
      stays_afloat(loaded, trip) == (loaded.tow(trip).draft() <= draft)
        and room_at(loaded.tow(trip).barges, draft) == room_at(tow.barges, draft)
    }
  } by {
    prove every other in 0..plan.tows.size { sailing(loaded, other) == trial[other] } by {
      restowing_changes_only_pace(
        trip,
        plan,
        loaded,
        other,
        loaded.tow(other).tons() / tons_per_class,
      )
      prove other == trip or loaded.tow(other).tons() == plan.tow(other).tons()
    }

    prove sailings(loaded) == trial
    prove voyages(loaded) == timetable(trial)
    room_goes_by_hulls(loaded.tow(trip).barges, tow.barges)
  }

  prove every loaded: Tow {
    if loaded.draft() <= draft { loaded.tons() <= room_at(loaded.barges, draft) }
  } by {
    no_stowage_beats_the_tables(loaded, draft)
  }

  room_at(tow.barges, draft)
}

// A tow only gets through if its load fits in the room, and a level one always does.
spec fn is_limit_for(room: Int, loaded: Plan, trip: Int) -> Bool {
  fits = loaded.tow(trip).tons() <= room
  if stays_afloat(loaded, trip) { fits } else { not (fits and loaded.tow(trip).is_level()) }
}

// The deepest that a barge may sit on this voyage.
pub fn safe_draft(voyage: Voyage, forecast: Forecast) -> Int {
  claim result >= light_draft
  claim every call in voyage.calls {
    if call.place.kind == :shoal and not call.is_empty_run {
      result + squat <= forecast.depth(call.place, call.arrives)
    }
  }

  claim every tow: Tow {
    (tow.draft() <= result)
      == every call in voyage.calls { not touches_bottom(tow, call, forecast) }
  }

  call = shallowest(voyage, forecast) else return greatest_draft
  water_found(forecast, call) - squat
}

// The search and the remarks never disagree about whether a tow gets through.
pub proof fn safe_means_no_grounding(tow: Tow, voyage: Voyage, forecast: Forecast) {
  claim groundings(tow, voyage, forecast).is_empty()
    == (tow.draft() <= safe_draft(voyage, forecast))
}
