// A slow, plain model of the figures on the form. It has its own copy of the tables, and calls none
// of the code that works out a draft, a depth or a queue.
import ./barges { Barge }
import ./plan { Plan }
import ./river { Place }
import ./units { day_and_time }
import ./voyage { Call, Voyage }

pub fn draft(barge: Barge) -> Int {
  tons_per_tenth = match barge.hull {
    :standard => 14
    :rake => 20
    :box => 22
  }

  var tenths = 0
  while tenths * tons_per_tenth < barge.tons { tenths += 1 }
  16 + tenths
}

pub fn water_needed(plan: Plan, trip: Int) -> Int {
  plan.tow(trip).barges.map(barge => draft(barge) + 5).max() else panic("a tow has a barge")
}

pub fn water_needed_at(plan: Plan, trip: Int, call: Call) -> Int {
  if call.is_empty_run { 21 } else { water_needed(plan, trip) }
}

// A shoal's depth with the gauge at zero, and its lag in hours.
table sounding(place: Place) -> (Int, Int)? {
  :widows_bar    => (62, 2)
  :crow_crossing => (55, 8)
  :hogback       => (53, 14)
  :deacon_flats  => (56, 18)
  else           => none
}

// This is none at a lock or a dock.
pub fn water_found(plan: Plan, call: Call) -> Int? {
  (at_zero, lag_hours) = try sounding(call.place)
  read_at = max(call.arrives - lag_hours * 60, 0)

  // Past the forecast, each midnight repeats the fall of the day before, but not a rise. These may
  // go below zero, since the gauge falls at the full rate until it stops there.
  var readings = plan.forecast.readings.map(stage => Int(stage))
  for midnight in 8..=read_at / 1440 + 1 {
    (before, last) = (readings[midnight - 2], readings[midnight - 1])
    readings.push(if last < before { last - (before - last) } else { last })
  }

  // A reading counts in full at its own midnight, and for nothing a day away.
  var weighted = 0
  for midnight, stage in readings {
    weighted += stage * max(0, 1440 - (read_at - midnight * 1440).abs())
  }

  at_zero + max(weighted, 0) / 1440
}

// Each tow's calls at the shoals where it grounds, with the tows in the order that they're listed.
pub fn groundings(plan: Plan, voyages: [Voyage]) -> List<(Int, Call)> {
  var found = List<(Int, Call)>()
  for trip, voyage in voyages {
    for call in voyage.calls {
      needed = water_needed_at(plan, trip, call)
      if water_found(plan, call) is some(water) and water < needed { found.push((trip, call)) }
    }
  }

  found
}

// Picks out the earliest grounding that's left, over and over, and asks if this tow was past it.
pub fn cautions(plan: Plan, voyages: [Voyage], trip: Int) -> List<Text> {
  var left = groundings(plan, voyages), told = List<Text>()
  while not left.is_empty() {
    var earliest = 0
    for i, (_, call) in left {
      if call.arrives < left[earliest].1.arrives { earliest = i }
    }

    (other, call) = left.remove(earliest)
    own = voyages[trip].calls.last_where(it => it.place == call.place) else continue
    if other == trip or own.arrives < call.arrives { continue }
    (shoal, time) = (call.place.title, day_and_time(call.arrives))
    told.push("{plan.name_of(other)} would ground at {shoal} {time}, and may block the channel.")
  }

  told
}

// Looks at who has the lock or the berth in each minute of a wait.
pub fn names_ahead(plan: Plan, voyages: [Voyage], waiting: Call) -> Text {
  var names = List<Text>()
  for minute in waiting.arrives..waiting.starts {
    holder = voyages.find_where(
      voyage => voyage.calls.any(
        it => it.place == waiting.place and it.starts <= minute < it.leaves
      )
    ) else panic("a tow waits for an empty lock or berth")
    name = plan.name_of(holder)
    if not names.has(name) { names.push(name) }
  }

  names.join(" and ")
}
