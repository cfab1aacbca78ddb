// All the tows together. Each lock and each berth takes one at a time, in the order that they come.
import ./river { Place }
import ./voyage { Call, Sailing, Voyage }

// Works out every tow's voyage. Of two that arrive in the same minute, the first listed goes first.
pub fn timetable(sailings: [Sailing]) -> List<Voyage> {
  claim result.size == sailings.size
  claim every tow, voyage in result { voyage.sailing == sailings[tow] and voyage.is_over() }
  claim take_turns(result)

  var voyages = sailings.map(sailing => Voyage(sailing))
  var free_at = Map<Place, Int>()
  loop {
    invariant voyages.size == sailings.size
    invariant every tow, voyage in voyages { voyage.sailing == sailings[tow] }
    invariant take_turns(voyages)
    invariant every voyage in voyages {
      every call in voyage.calls {
        if call.is_stop() { call.leaves <= (free_at.get(call.place) else 0) }
      }
    }

    // Calls are made in the order of their arrivals.
    invariant every voyage in voyages {
      every call in voyage.calls {
        every other in voyages { other.is_over() or call.arrives <= other.next_arrival }
      }
    }

    next = next_to_arrive(voyages) else return voyages
    place = voyages[next].next_place()
    made = voyages[next].advance(free_at.get(place) else 0)
    if made.is_stop() { free_at[place] = made.leaves }
  }
}

fn next_to_arrive(voyages: [Voyage]) -> Int? {
  claim match result {
    none => voyages.all(voyage => voyage.is_over())
    some(tow) => 0 <= tow < voyages.size
      and not voyages[tow].is_over()
      and voyages.all(other => other.is_over() or voyages[tow].next_arrival <= other.next_arrival)
  }

  var first: Int? = none
  for tow, voyage in voyages {
    if voyage.is_over() { continue }
    if first is some(best) and voyages[best].next_arrival <= voyage.next_arrival { continue }
    first = tow
  }

  first
}

// Two tows never hold a lock or a berth at once, and neither gets in ahead of one that came sooner.
spec fn take_turns(voyages: [Voyage]) -> Bool {
  every i, one in voyages {
    every j, other in voyages {
      every a in one.calls {
        every b in other.calls { i == j or are_in_turn(a, b) }
      }
    }
  }
}

spec fn are_in_turn(a: Call, b: Call) -> Bool {
  if a.place != b.place or not a.is_stop() or not b.is_stop() { return true }
  (a.arrives <= b.arrives and a.leaves <= b.starts)
    or (b.arrives <= a.arrives and b.leaves <= a.starts)
}

// The tows that held a call's lock or berth while it waited, in the order that they did.
pub fn tows_ahead(voyages: [Voyage], waiting: Call) -> List<Int> {
  var ahead = List<(Int, Int)>()
  for tow, voyage in voyages {
    call = voyage.calls.first_where(it => it.place == waiting.place and it.is_stop()) else continue
    if waiting.arrives < call.leaves <= waiting.starts { ahead.push((call.starts, tow)) }
  }

  ahead.sorted().map(((_, tow)) => tow)
}
