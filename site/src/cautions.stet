// The groundings of other tows that a captain is told of, since they may block the channel.
import ./passage { Grounding, groundings_in, grounds_at, voyages }
import ./plan { Plan }
import ./river { Place }
import ./units { day_and_time }

// A tow's orders name every grounding of another tow ahead of it, and no other.
pub fn groundings_ahead(plan: Plan, trip: Int) -> List<Grounding> {
  claim every it in result { lies_ahead(plan, trip, it.trip, it.place, it.time) }
  claim every other in 0..plan.tows.size {
    every call in voyages(plan)[other].calls {
      if lies_ahead(plan, trip, other, call.place, call.arrives) {
        any it in result {
          it.trip == other and it.place == call.place and it.time == call.arrives
        }
      }
    }
  }

  // They're in order of time, and a tie goes to the tow that's listed first.
  claim every i in 1..result.size {
    (first, next) = (result[i - 1], result[i])
    first.time < next.time or (first.time == next.time and first.trip <= next.trip)
  }

  calls = voyages(plan)[trip].calls
  all = groundings_in(plan)
  ahead = all
    .filter(
      it => it.trip != trip
        and calls.any(call => call.place == it.place and it.time <= call.arrives)
    )
    .sorted_by(it => (it.time, it.trip))

  // Every grounding is in `all`, so it's enough that none of those is dropped.
  prove every it in all {
    if lies_ahead(plan, trip, it.trip, it.place, it.time) { ahead.has(it) }
  }

  ahead
}

// Another tow grounds at this shoal and time, and this one gets there in that minute or later.
spec fn lies_ahead(plan: Plan, trip: Int, other: Int, shoal: Place, time: Int) -> Bool {
  follows = any call in voyages(plan)[trip].calls { call.place == shoal and time <= call.arrives }

  other != trip and grounds_at(plan, other, shoal, time) and follows
}

pub fn caution_of(plan: Plan, grounding: Grounding) -> Text {
  where_and_when = "{grounding.place.title} {day_and_time(grounding.time)}"
  "{plan.name_of(grounding.trip)} would ground at {where_and_when}, and may block the channel."
}
