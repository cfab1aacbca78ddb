import ./river { route }

// Lock 2 is 48 miles below Marlow, and 24 miles above Kettle.
fn down(departure: Int, barges: Size) -> Sailing {
  Sailing { route: route(:marlow, :kettle), departure, barges, pace: 10 }
}

fn up(departure: Int, barges: Size) -> Sailing {
  Sailing { route: route(:kettle, :marlow), departure, barges, pace: 20 }
}

fn times(voyage: Voyage) -> List<(Int, Int, Int)> {
  voyage.calls.map(call => (call.arrives, call.starts, call.leaves))
}

test "a tow alone loads, runs, locks through and unloads" {
  expect times(timetable([down(1000, 3)])[0])
    == [(880, 880, 1000), (1240, 1240, 1240), (1480, 1480, 1570), (1810, 1810, 1930)]
}

test "a seventh barge means two parts, which delays the tow behind at the shoal beyond" {
  whole = timetable([down(1000, 6), up(1100, 2)])
  expect whole[1].waiting() == 0
  expect whole[1].calls[2].arrives == 2150

  split = timetable([down(1000, 7), up(1100, 2)])
  expect times(split[1])[1] == (1580, 1720, 1810)
  expect split[1].calls[2].arrives == 2290
  expect tows_ahead(split, split[1].calls[1]) == [0]
  expect tows_ahead(split, split[0].calls[2]) == []
}

test "a busy berth holds up a departure" {
  voyages = timetable([down(1030, 3), down(1000, 3)])
  expect voyages.map(voyage => voyage.casts_off()) == [1120, 1000]
}

test "a tie goes to the tow that's listed first" {
  voyages = timetable([down(1000, 3), down(1000, 3), down(1000, 3)])
  expect voyages.map(voyage => voyage.casts_off()) == [1000, 1120, 1240]
  expect tows_ahead(voyages, voyages[2].calls[0]) == [0, 1]
}

test "a tow that leaves on the minute that another arrives isn't one that it waits for" {
  voyages = timetable([down(1000, 3), down(1030, 3), down(1120, 3)])
  expect voyages[2].calls[0].arrives == voyages[0].casts_off()
  expect tows_ahead(voyages, voyages[2].calls[0]) == [1]
}

test "a tow that starts loading before the week does finds the berth free" {
  expect times(timetable([down(30, 3)])[0])[0] == (-90, -90, 30)
}

expect timetable([]).is_empty()

type Dock = Int where 0 <= it <= 3
type HalfHours = Int where 12 <= it <= 60
type Barges = Int where 1 <= it <= 9
type Pace = Int where 6 <= it <= 12
data Trip { from: Dock, to: Dock, half_hours: HalfHours, barges: Barges, pace: Pace }

fn sailing_of(trip: Trip) -> Sailing {
  docks = [Place.harlan, :marlow, :kettle, :port_ansel]
  Sailing {
    route: route(docks[trip.from], docks[trip.to]),
    departure: trip.half_hours * 30,
    barges: trip.barges,
    pace: trip.pace,
  }
}

// A slow model, which ticks through the minutes and keeps a real queue at each place. It gives the
// minute at which each tow leaves each place.
fn leaving_by_the_clock(sailings: [Sailing]) -> List<List<Int>> {
  var left = sailings.map(_ => List<Int>())
  var to_run = sailings.map(sailing => sailing.departure - 40 * sailing.barges)
  var queues = Place.all.map(_ => List<(Int, Int)>())
  var now = 0
  while left.sum(it => it.size) < sailings.sum(it => it.route.size) {
    var leaving = List<Int>()
    for edit queue in queues {
      if queue.is_empty() { continue }
      queue[0].1 -= 1
      if queue[0].1 == 0 { leaving.push(queue.remove(0).0) }
    }

    for tow, sailing in sailings {
      if to_run[tow] != 0 { continue }
      place = sailing.route[left[tow].size]
      if place == sailing.route.first() or place == sailing.route.last() {
        queues[Int(place)].push((tow, 40 * sailing.barges))
      } else if place.kind == :lock {
        queues[Int(place)].push((tow, if sailing.barges >= 7 { 240 } else { 90 }))
      } else {
        leaving.push(tow)
      }
    }

    for tow in leaving {
      here = sailings[tow].route[left[tow].size]
      left[tow].push(now)
      there = sailings[tow].route.get(left[tow].size) else continue
      to_run[tow] = (here.mile - there.mile).abs() * sailings[tow].pace
    }

    for edit minutes in to_run { minutes -= 1 }
    now += 1
  }

  left
}

test "the timetable agrees with a clock that ticks through every minute" (trips: [Trip; 5]) {
  sailings = trips.filter(trip => trip.from != trip.to).map(sailing_of)
  expect timetable(sailings).map(voyage => voyage.calls.map(call => call.leaves))
    == leaving_by_the_clock(sailings)
}
