// All the tows together. Each lock and each berth takes one at a time, in the order that they come.
import ./river { Place }
import ./voyage { Call, Sailing, Voyage }

// Works out every tow's voyage. Of two that arrive in the same minute, the first listed goes first.
pub fn timetable(sailings: [Sailing]) -> List<Voyage> {
  claim result.size == sailings.size
  claim every tow, voyage in result { voyage.sailing == sailings[tow] and voyage.is_over() }
  claim take_turns(result)
  claim wait_only_for_others(result)
  claim begin_in_order(result)
  claim terminates

  var voyages = sailings.map(sailing => Voyage(sailing))
  var free_at = Map<Place, Int>()
  loop {
    decreases calls_left(voyages)

    // Each voyage stays that of its own sailing.
    invariant voyages.size == sailings.size
    invariant every tow, voyage in voyages { voyage.sailing == sailings[tow] }

    // The rules hold for the calls made so far, and each place is taken until the last of them
    // ends.
    invariant take_turns(voyages)
    invariant wait_only_for_others(voyages)
    invariant begin_in_order(voyages)
    invariant every voyage in voyages {
      every call in voyage.calls {
        if call.is_stop() {
          free_at.get(call.place) is some(time) and call.leaves <= time
        }
      }
    }

    // Calls are made in the order of their arrivals.
    invariant every i, voyage in voyages {
      every call in voyage.calls {
        every j, other in voyages {
          not is_under_way(voyages, j)
            or i == j
            or comes_first(i, call.arrives, j, other.next_arrival)
        }
      }
    }

    invariant every voyage in voyages {
      every call in voyage.calls { voyage.is_over() or call.arrives <= voyage.next_arrival }
    }

    // A place is only taken until some tow leaves it.
    invariant every place, time in free_at { is_vacated(voyages, place, time) }

    next = next_to_arrive(voyages) else return voyages
    spec before = voyages
    place = voyages[next].next_place()
    made = voyages[next].advance(free_at.get(place) else voyages[next].next_arrival)
    if made.is_stop() { free_at[place] = made.leaves }
    if voyages[next].is_over() and next + 1 < voyages.size and voyages[next + 1].sailing.follows {
      voyages[next + 1].begin_at(made.leaves)
    }

    // A trip that has just been set going comes after the one that it stood by for.
    prove every j, other in voyages {
      if is_under_way(voyages, j) {
        if is_under_way(before, j) {
          other.next_arrival >= before[j].next_arrival
        } else {
          j == next + 1 and other.next_arrival >= made.arrives
        }
      }
    }

    prove every i, voyage in voyages {
      every call in voyage.calls {
        if i == next {
          call.arrives <= made.arrives
        } else {
          comes_first(i, call.arrives, next, made.arrives)
        }
      }
    }
  }
}

spec fn calls_left(voyages: [Voyage]) -> Int {
  claim result >= 0

  voyages.sum(voyage => voyage.sailing.route.size - voyage.calls.size)
}

// A boat's later trip stands by until the one before it is over.
fn is_under_way(voyages: [Voyage], tow: Int) -> Bool {
  stands_by = tow > 0 and voyages[tow].sailing.follows and not voyages[tow - 1].is_over()
  not stands_by and not voyages[tow].is_over()
}

fn next_to_arrive(voyages: [Voyage]) -> Int? {
  claim match result {
    none => voyages.all(voyage => voyage.is_over())
    some(tow) => 0 <= tow < voyages.size
      and is_under_way(voyages, tow)
      and every j, other in voyages {
        not is_under_way(voyages, j)
          or tow == j
          or comes_first(tow, voyages[tow].next_arrival, j, other.next_arrival)
      }
  }

  var first: Int? = none
  for tow, voyage in voyages {
    if not is_under_way(voyages, tow) { continue }
    if first is some(best) and voyages[best].next_arrival <= voyage.next_arrival { continue }
    first = tow
  }

  first
}

// A later trip begins the minute that the one before it is unloaded, and a first trip when its
// loading should start.
pub spec fn begin_in_order(voyages: [Voyage]) -> Bool {
  every tow, voyage in voyages {
    if tow == 0 or not voyage.sailing.follows {
      voyage.begins == voyage.sailing.loading_time()
    } else if voyages[tow - 1].is_over() {
      voyage.begins == voyages[tow - 1].calls.last()?.leaves
    } else {
      voyage.calls.is_empty()
    }
  }
}

// Two tows never hold a lock or a berth at once, and neither gets in ahead of one that came sooner.
pub spec fn take_turns(voyages: [Voyage]) -> Bool {
  every i, one in voyages {
    every j, other in voyages {
      every a in one.calls {
        every b in other.calls { i == j or are_in_turn(i, a, j, b) }
      }
    }
  }
}

spec fn are_in_turn(i: Int, a: Call, j: Int, b: Call) -> Bool {
  if a.place != b.place or not a.is_stop() or not b.is_stop() { return true }
  if comes_first(i, a.arrives, j, b.arrives) { a.leaves <= b.starts } else { b.leaves <= a.starts }
}

spec fn comes_first(tow: Int, arrives: Int, other: Int, other_arrives: Int) -> Bool {
  arrives < other_arrives or (arrives == other_arrives and tow < other)
}

// A tow only waits where it has to stop, and then goes in the very minute that another comes out.
pub spec fn wait_only_for_others(voyages: [Voyage]) -> Bool {
  every voyage in voyages {
    every call in voyage.calls {
      if call.arrives < call.starts {
        call.is_stop() and is_vacated(voyages, call.place, call.starts)
      }
    }
  }
}

spec fn is_vacated(voyages: [Voyage], place: Place, time: Int) -> Bool {
  any voyage in voyages {
    any call in voyage.calls {
      call.place == place and call.is_stop() and call.leaves == time
    }
  }
}

// The tows that held a call's lock or berth while it waited, in the order that they did.
pub fn tows_ahead(voyages: [Voyage], waiting: Call) -> List<Int> {
  var ahead = List<(Int, Int)>()
  for tow, voyage in voyages {
    for call in voyage.calls {
      if call.place != waiting.place or not call.is_stop() { continue }
      if waiting.arrives < call.leaves <= waiting.starts { ahead.push((call.starts, tow)) }
    }
  }

  ahead.sorted().map(((_, tow)) => tow)
}
