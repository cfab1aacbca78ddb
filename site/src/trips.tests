import json
import ./barges { Hull }
import ./opening_week { barley, corn, pea_gravel, wheat }
import ./plan { Hold, first_draft }
import ./samples { ada_mae, big_otter, dutchman, egret, fair_dealer, varied_plan }
import ./units { at, day_and_time }

fn names(plan: Plan) -> List<Text> { plan.trips().map(trip => plan.name_of(trip)) }

test "a boat that's unloaded where she next loads has no empty run" {
  var plan = first_draft()
  add_trip(edit plan, :cora_lee, wheat)
  expect names(plan)[2..5] == ["Cora Lee", "Cora Lee (2)", "Dutchman"]
  expect day_and_time(plan.tow(3).departure) == "Wed 20:30" and plan.tow(3).tons() == 0
  expect voyages(plan)[3].calls.all(call => not call.is_empty_run) and plan.spare(:box) == 2
}

test "a trip is ordered for Sun 23:30 at the latest, and a boat makes no more than three" {
  var plan = first_draft()
  plan.depart(big_otter, at(:sun, 18))
  for id in [wheat, barley] { add_trip(edit plan, :big_otter, id) }
  expect plan.tows[2..4].map(tow => day_and_time(tow.departure)) == ["Sun 23:30", "Sun 23:30"]
  expect voyages(plan)[2..4].map(it => day_and_time(it.loading().starts))
    == ["next Sat 06:40", "week 3 Mon 04:00"]
  expect day_and_time(voyages(plan)[3].unloaded()) == "week 3 Wed 08:08"

  full = copy plan
  add_trip(edit plan, :big_otter, corn)
  expect plan == full
}

test "an idle boat keeps her barges, and her first trip is ordered for her ready time" {
  var plan = first_draft()
  plan.remove_trip(egret)
  expect plan.ashore(corn) == 7400 and plan.spare(:rake) == first_draft().spare(:rake)
  plan.drop_barge(:egret, 0)
  add_trip(edit plan, :egret, barley)
  expect plan.tow(egret).departure == at(:wed, 18)
  expect plan.tow(egret).hulls() == List.filled(4, Hull.rake)
}

test "a dropped barge's load on each trip goes back to that trip's booking" {
  var plan = first_draft()
  plan.remove_trip(fair_dealer)
  add_trip(edit plan, :ada_mae, pea_gravel)
  plan.load(Hold { trip: 1, position: 0 }, 1000)
  plan.load(Hold { trip: 1, position: 1 }, 200)
  plan.drop_barge(:ada_mae, 0)
  expect (plan.ashore(wheat), plan.ashore(pea_gravel), plan.spare(:box)) == (2040, 5400, 3)
}

test "removing a first trip leaves the next its departure, and gives it the plain name" {
  var plan = first_draft()
  add_trip(edit plan, :ada_mae, corn)
  second = copy plan.tow(1)
  plan.remove_trip(ada_mae)
  expect plan.tow(0) == second and names(plan)[..2] == ["Ada Mae", "Big Otter"]
  expect voyages(plan)[0].calls[0].place == :marlow
}

test "a boat is never in two places, and covers no mile faster than an empty tow" (seed: Int) {
  plan = varied_plan(seed)
  all = voyages(plan)
  for boat in Boat.all {
    calls = plan.trips_of(boat).flat_map(trip => all[trip].calls)
    for i in 1..calls.size {
      rise = calls[i].place.mile - calls[i - 1].place.mile
      expect calls[i].arrives - calls[i - 1].leaves >= max(12 * rise, -6 * rise)
    }
  }
}

test "a new trip leaves on the first half hour for which she isn't late to load" (
  seed: Int,
  boat: Boat,
  choice: Size,
) {
  var plan = varied_plan(seed)
  if plan.bookings.size == 0 or plan.trips_of(boat).size is not 1..=2 { return }
  add_trip(edit plan, boat, plan.bookings.keys()[choice % plan.bookings.size])
  trip = plan.trips_of(boat).last() else panic("she has a trip")
  is_late_for = [0, -30].map(minutes => {
    var moved = copy plan
    moved.put_off(trip, minutes)
    voyages(moved)[trip].loading().arrives
      > moved.tow(trip).departure - 40 * plan.hulls_of(boat).size
  })

  expect is_late_for[1]
  expect not is_late_for[0] or plan.tow(trip).departure == at(:sun, 23) + 30
}

fn loads(plan: Plan, trip: Int) -> List<Int> { plan.tow(trip).barges.map(barge => Int(barge.tons)) }

test "a handed trip's cargo is trimmed in the new boat's barges, and the rest goes ashore" {
  var plan = first_draft()
  expect plan.hand_over(fair_dealer, :ada_mae) == 1
  expect loads(plan, 1) == [1172, 1188, 1080, 1080, 1080] and plan.ashore(pea_gravel) == 0

  plan = first_draft()
  expect plan.hand_over(big_otter, :dutchman) == 2
  expect loads(plan, 2) == [1880, 1880, 1036, 1036] and plan.ashore(wheat) == 500 + 8220 - 5832

  // Handing it back doesn't load that again.
  expect plan.hand_over(2, :big_otter) == big_otter and plan.tow(big_otter).tons() == 5832
}

test "a handed trip goes ahead of the first that's ordered for later, even if hers are out of turn" {
  (hers, place) = each(([1, 2], 0), ([0, 2], 1), ([0, 0], 2), ([1, -1], 0), ([-1, -2], 2))
  var plan = first_draft()
  add_trip(edit plan, :ada_mae, wheat)
  for trip, steps in hers { plan.depart(trip, at(:wed, 18) + 30 * steps) }
  expect plan.hand_over(dutchman + 1, :ada_mae) == place
}

test "it's the new boat's ready time that places a trip which was ordered for before it" {
  var plan = first_draft()
  plan.depart(egret, at(:wed, 18))
  expect plan.hand_over(ada_mae, :egret) == egret and plan.tow(egret).departure == at(:wed, 18)
}

test "a trip can't be handed to its own boat, or to one that has three" {
  var plan = first_draft()
  for _ in 0..2 { add_trip(edit plan, :fair_dealer, wheat) }
  before = copy plan
  expect plan.hand_over(egret, each(Boat.egret, :fair_dealer)) is none and plan == before
}

test "a boat's new trip isn't taken for one that she has handed over" {
  var plan = first_draft()
  add_trip(edit plan, :ada_mae, wheat)
  _ = plan.hand_over(1, :egret)
  add_trip(edit plan, :ada_mae, corn)
  expect plan.trips().all(trip => plan.find_trip(plan.tow(trip).identity()) == trip)
}

test "handing over any trip leaves all of the others alone, and the plan can be saved" (
  seed: Int,
  boat: Boat,
  choice: Size,
) {
  before = varied_plan(seed)
  if before.tows.is_empty() { return }
  handed = before.tow(choice % before.tows.size)
  var plan = copy before
  place = plan.hand_over(choice % before.tows.size, boat) else return
  expect plan.find_trip(handed.identity()) == place and plan.tow(place).boat == boat
  expect plan.tows.filter(it => it != plan.tow(place)) == before.tows.filter(it => it != handed)
  expect Boat.all.all(it => plan.hulls_of(it) == before.hulls_of(it))
  expect json.try_decode<Plan>(json.encode(plan)) == plan
}
