import ./by_hand
import ./opening_week { corn, pea_gravel, road_gravel, wheat }
import ./passage
import ./plan { Hold, first_draft }
import ./samples { ada_mae, big_otter, cora_lee, dutchman, egret, fair_dealer, varied_plan }
import ./trips { add_trip }
import ./units { at }

fn sentences(plan: Plan) -> List<Text> {
  remarks_on(plan, passage.voyages(plan)).map(remark => remark.sentence(plan))
}

fn troubles(plan: Plan, trip: Int) -> List<Trouble> {
  remarks_on(plan, passage.voyages(plan)).filter(it => it.trip() == trip).map(it => it.trouble)
}

test "the first draft's six remarks are in the order that they happen" {
  expect sentences(first_draft()) == [
    "500 t of wheat is still at Harlan Elevator when Big Otter sails.",
    "Egret reaches Crow Crossing Fri 03:12, needs 9.5 ft and finds 9.3 ft.",
    "Egret reaches Hogback Shoal Fri 20:18, needs 9.5 ft and finds 8.8 ft.",
    "Dutchman is unloaded at Marlow Landing Fri 22:04, 4 h 4 min after she’s due.",
    "Egret reaches Deacon Flats Sat 08:38, needs 9.5 ft and finds 8.7 ft.",
    "Egret waits 3 h 2 min at Port Ansel from Sat 14:42, behind Fair Dealer.",
  ]
}

// Big Otter finds 9.4 ft at Hogback Shoal, which floats a rake with 1,460 t.
test "exactly enough water clears, and one more ton in one barge doesn't" {
  var plan = first_draft()
  plan.load(Hold { trip: big_otter, position: 2 }, 1460)
  expect troubles(plan, big_otter) == [Trouble.left_ashore(big_otter, wheat, 420)]
  plan.load(Hold { trip: big_otter, position: 2 }, 1461)
  expect troubles(plan, big_otter)
    == [Trouble.left_ashore(big_otter, wheat, 419), :aground(big_otter, 94, 95)]
}

test "a tow is put aground by waiting for another, far upstream" {
  var plan = first_draft()
  plan.load(Hold { trip: big_otter, position: 2 }, 1460)
  plan.depart(ada_mae, at(:tue, 12))
  expect troubles(plan, big_otter).has(:berth_busy(big_otter, 160, [ada_mae]))
  expect troubles(plan, big_otter).has(:aground(big_otter, 93, 94))
}

test "a tow that's unloaded on the very minute that it's due isn't late" {
  var plan = first_draft()
  plan.drop_barge(:ada_mae, 4)
  plan.drop_barge(:ada_mae, 3)

  // That's 240 miles at 10 minutes, three locks at 90 and three barges at 40: 46½ hours.
  plan.depart(ada_mae, at(:thu, 1) + 30)
  for trip in [dutchman, egret, fair_dealer] { plan.depart(trip, at(:sun, 0)) }
  expect passage.voyages(plan)[0].unloaded() == at(:sat, 0)
  expect not troubles(plan, ada_mae).has(:late(ada_mae))
  plan.depart(ada_mae, at(:thu, 2))
  expect troubles(plan, ada_mae).has(:late(ada_mae))
}

test "a boat that gets there late waits for the berth from then" {
  var plan = first_draft()
  add_trip(edit plan, :cora_lee, wheat)

  // She's unloaded at Harlan Wed 17:22, and takes 2 h 40 min to load.
  plan.depart(3, at(:wed, 20))
  expect troubles(plan, 3).first() == Trouble.boat_late(3, 2)
  plan.depart(ada_mae, at(:wed, 20))
  expect sentences(plan).filter(it => it.contains("Wed 17:22")) == [
    "Cora Lee (2) can’t load at Harlan Elevator until Wed 17:22, 2 min late.",
    "Cora Lee (2) waits 3 h 20 min at Harlan Elevator from Wed 17:22, behind Ada Mae.",
  ]
}

test "a booking without trips is remarked on at its due time" {
  var plan = first_draft()
  plan.remove_trip(egret)
  expect remarks_on(plan, passage.voyages(plan)).last()
    == Remark { place: :marlow, time: at(:sun, 0), trouble: :left_ashore(none, corn, 7400) }
  expect sentences(plan).last() == "7,400 t of corn is still at Marlow Landing, with no tow."
}

test "wheat ashore isn't new for naming the other wheat tow, but gravel at the same quarry is" {
  grain = Remark { place: :harlan, time: 0, trouble: :left_ashore(big_otter, wheat, 500) }
  gravel = Remark { place: :kettle, time: 0, trouble: :left_ashore(cora_lee, road_gravel, 500) }
  same_grain = Remark { ..grain, time: 90, trouble: :left_ashore(ada_mae, wheat, 500) }
  other_gravel = Remark { ..gravel, trouble: :left_ashore(fair_dealer, pea_gravel, 500) }
  expect not same_grain.is_new([gravel, grain])
  expect other_gravel.is_new([gravel, grain])
  expect grain.is_new([])
}

// Each remark's minute and sentence. The model takes its times from the timetable, which is proved.
fn remarks_by_hand(plan: Plan) -> List<(Int, Text)> {
  voyages = passage.voyages(plan)
  var found = List<(Int, Text)>()
  for trip, voyage in voyages {
    name = plan.name_of(trip)
    loads_at = voyage.calls.count(call => call.is_empty_run)
    if trip > 0 and plan.tows[trip - 1].boat == plan.tows[trip].boat {
      comes = (if loads_at > 0 {
        voyage.calls[..loads_at]
      } else {
        voyages[trip - 1].calls[..]
      }).last()?.leaves else panic("a voyage has calls")

      late = comes - (plan.tows[trip].departure - 40 * plan.tows[trip].barges.size)
      until = "{plan.booking_of(trip).from.title} until {day_and_time(comes)}"
      if late > 0 {
        found.push((comes, "{name} can’t load at {until}, {duration(late)} late."))
      }
    }

    for call in voyage.calls {
      needed = by_hand.water_needed_at(plan, trip, call)
      (place, arrival) = (call.place.title, day_and_time(call.arrives))
      if by_hand.water_found(plan, call) is some(water) and water < needed {
        depths = "needs {feet(needed)} and finds {feet(water)}"
        found.push((call.arrives, "{name} reaches {place} {arrival}, {depths}."))
      }

      if [plan.booking_of(trip).from, plan.booking_of(trip).to].has(call.place)
          and call.starts != call.arrives {
        (wait, ahead) =
          (duration(call.starts - call.arrives), by_hand.names_ahead(plan, voyages, call))
        found.push((call.arrives, "{name} waits {wait} at {place} from {arrival}, behind {ahead}."))
      }

      if call == voyage.calls.last() and call.leaves > plan.booking_of(trip).due {
        times = "{day_and_time(call.leaves)}, {duration(call.leaves - plan.booking_of(trip).due)}"
        found.push((call.leaves, "{name} is unloaded at {place} {times} after she’s due."))
      }
    }
  }

  for id, booking in plan.bookings {
    trips = plan.trips().filter(trip => plan.tows[trip].booking == id)
    left = booking.tons - trips.sum(trip => plan.tows[trip].barges.sum(barge => barge.tons))
    if left == 0 { continue }
    pile = "{tonnage(left)} of {booking.name.lower_ascii()} is still at {booking.from.title}"
    casting_off = trips.map(
      trip => (voyages[trip].calls.first_where(it => not it.is_empty_run)?.leaves else 0, trip)
    )
    found.push(match casting_off.max() {
      some((time, last)) => (time, "{pile} when {plan.name_of(last)} sails.")
      none => (booking.due, "{pile}, with no tow.")
    })
  }

  found.sorted()
}

test "any plan has the remarks that are worked out by hand, once each" (seed: Int) {
  plan = varied_plan(seed)
  written =
    remarks_on(plan, passage.voyages(plan)).map(remark => (remark.time, remark.sentence(plan)))
  expect written.sorted() == remarks_by_hand(plan)
}

test "the sample plans include a clear sheet, every kind of trouble, and a queue of three" {
  sheets = List.filled_by(200, varied_plan).map(plan => remarks_on(plan, passage.voyages(plan)))
  expect sheets.any(remarks => remarks.is_empty())
  expect sheets.any(remarks => remarks.any(remark => remark.trip() is none))
  for title in ["Aground", "Berth busy", "Boat late", "Late", "Left ashore"] {
    expect sheets.any(remarks => remarks.any(remark => remark.trouble.title == title))
  }

  expect sheets.any(
    remarks => remarks.any(it => it.trouble is :berth_busy(_, _, behind) and behind.size > 1)
  )
}
