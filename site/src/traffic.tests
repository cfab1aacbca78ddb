import ./river { route }

// Lock 2 is 48 miles below Marlow, and 24 miles above Kettle.
fn down(departure: Int, barges: Size) -> Sailing {
  Sailing { route: route(:marlow, :kettle), departure, barges, pace: 10 }
}

fn up(departure: Int, barges: Size) -> Sailing {
  Sailing { route: route(:kettle, :marlow), departure, barges, pace: 20 }
}

fn times(voyage: Voyage) -> List<(Int, Int, Int)> {
  voyage.calls.map(call => (call.arrives, call.starts, call.leaves))
}

test "a tow alone loads, runs, locks through and unloads" {
  expect times(timetable([down(1000, 3)])[0])
    == [(880, 880, 1000), (1240, 1240, 1240), (1480, 1480, 1570), (1810, 1810, 1930)]
}

test "a seventh barge means two parts, which delays the tow behind at the shoal beyond" {
  whole = timetable([down(1000, 6), up(1100, 2)])
  expect whole[1].waiting() == 0
  expect whole[1].calls[2].arrives == 2150

  split = timetable([down(1000, 7), up(1100, 2)])
  expect times(split[1])[1] == (1580, 1720, 1810)
  expect split[1].calls[2].arrives == 2290
  expect tows_ahead(split, split[1].calls[1]) == [0]
  expect tows_ahead(split, split[0].calls[2]) == []
}

test "a busy berth holds up a departure" {
  voyages = timetable([down(1030, 3), down(1000, 3)])
  expect voyages.map(voyage => voyage.casts_off()) == [1120, 1000]
}

test "a tie goes to the tow that's listed first" {
  voyages = timetable([down(1000, 3), down(1000, 3), down(1000, 3)])
  expect voyages.map(voyage => voyage.casts_off()) == [1000, 1120, 1240]
  expect tows_ahead(voyages, voyages[2].calls[0]) == [0, 1]
}

test "a tow that leaves on the minute that another arrives isn't one that it waits for" {
  voyages = timetable([down(1000, 3), down(1030, 3), down(1120, 3)])
  expect voyages[2].calls[0].arrives == voyages[0].casts_off()
  expect tows_ahead(voyages, voyages[2].calls[0]) == [1]
}

test "a tow that starts loading before the week does finds the berth free" {
  expect times(timetable([down(30, 3)])[0])[0] == (-90, -90, 30)
}

expect timetable([]).is_empty()

// After a trip down to Kettle, she runs back up to Marlow at 5 minutes a mile, and goes down again.
fn down_again(departure: Int, barges: Size) -> Sailing {
  first = down(departure, barges)
  run = route(:kettle, :marlow)
  Sailing { ..first, route: run + first.route, follows: true, loads_at: run.size, empty_pace: 5 }
}

test "a later trip runs empty from the minute that she's unloaded, and loads no sooner than ordered" {
  for (departure, loads) in [(1000, 2380), (2500, 2380), (2530, 2410)] {
    expect times(timetable([down(1000, 3), down_again(departure, 3)])[1])[..5] == [
      (1930, 1930, 1930),
      (2050, 2050, 2140),
      (2260, 2260, 2260),
      (2380, 2380, 2380),
      (loads, loads, loads + 120),
    ]
  }
}

test "she queues afresh where she has just unloaded, behind a tow that was waiting" {
  voyages = timetable([down(1000, 3), Sailing { ..up(1000, 3), follows: true }, up(1980, 2)])
  expect voyages.map(voyage => times(voyage)[0])[1..] == [(1930, 2010, 2130), (1900, 1930, 2010)]
}

test "a tow that has been through a lock before is still named for holding it" {
  voyages = timetable([down(1000, 3), down_again(1000, 3), up(2510, 2)])
  expect times(voyages[2])[1] == (2990, 3070, 3160)
  expect tows_ahead(voyages, voyages[2].calls[1]) == [1]
}

type Dock = Int where 0 <= it <= 3
type HalfHours = Int where 12 <= it <= 60
type Barges = Int where 1 <= it <= 9
type Pace = Int where 6 <= it <= 12
data Trip { from: Dock, to: Dock, half_hours: HalfHours, barges: Barges, pace: Pace, follows: Bool }

fn sailings_of(trips: [Trip]) -> List<Sailing> {
  docks = [Place.harlan, :marlow, :kettle, :port_ansel]
  List.filled_by(trips.size, i => {
    trip = trips[i]
    follows = trip.follows and i > 0
    lies_at = if follows { trips[i - 1].to } else { trip.from }
    run = if lies_at == trip.from { List<Place>() } else { route(docks[lies_at], docks[trip.from]) }
    Sailing {
      route: run + route(docks[trip.from], docks[trip.to]),
      departure: trip.half_hours * 30 * if follows { 3 } else { 1 },
      barges: trip.barges,
      pace: trip.pace,
      follows,
      loads_at: run.size,
      empty_pace: 4,
    }
  })
}

// A slow model, which ticks through the minutes and keeps a real queue at each place. It gives the
// minute at which each tow leaves each place.
fn leaving_by_the_clock(sailings: [Sailing]) -> List<List<Int>> {
  var left = sailings.map(_ => List<Int>())
  var to_run = sailings.map(_ => 0)
  var is_queued = sailings.map(_ => false)
  var queues = Place.all.map(_ => List<(Int, Int)>())
  var now = 0
  while left.sum(it => it.size) < sailings.sum(it => it.route.size) {
    var leaving = List<Int>()
    for edit queue in queues {
      if queue.is_empty() { continue }
      queue[0].1 -= 1
      if queue[0].1 == 0 { leaving.push(queue.remove(0).0) }
    }

    for tow, sailing in sailings {
      if sailing.follows and left[tow - 1].size < sailings[tow - 1].route.size { continue }
      var is_leaving = leaving.has(tow)

      // An empty run ends in the same minute that she may join the queue to load.
      loop {
        if is_leaving {
          here = sailing.route[left[tow].size]
          is_empty = left[tow].size < sailing.loads_at
          left[tow].push(now)
          there = sailing.route.get(left[tow].size) else break
          to_run[tow] = (here.mile - there.mile).abs() * if is_empty { 4 } else { sailing.pace }
          is_queued[tow] = false
        }

        if is_queued[tow] or to_run[tow] > 0 { break }
        step = left[tow].size
        place = sailing.route[step]
        if step == sailing.loads_at and now < sailing.departure - 40 * sailing.barges { break }
        is_leaving = false
        if step == sailing.loads_at or step == sailing.route.size - 1 {
          queues[Int(place)].push((tow, 40 * sailing.barges))
        } else if place.kind == :lock {
          queues[Int(place)].push((tow, if sailing.barges >= 7 { 240 } else { 90 }))
        } else {
          is_leaving = true
        }

        is_queued[tow] = not is_leaving
      }
    }

    for edit minutes in to_run { minutes -= 1 }
    now += 1
  }

  left
}

test "the timetable agrees with a clock that ticks through every minute" (trips: [Trip; 7]) {
  set_time_limit(120s)
  sailings = sailings_of(trips.filter(trip => trip.from != trip.to))
  expect timetable(sailings).map(voyage => voyage.calls.map(call => call.leaves))
    == leaving_by_the_clock(sailings)
}
