import ./by_hand
import ./first_draft { first_draft }
import ./passage
import ./plan { Hold }
import ./samples { sample_plan }
import ./units { at }

fn sentences(plan: Plan) -> List<Text> {
  remarks_on(plan, passage.voyages(plan)).map(remark => remark.sentence())
}

fn troubles(plan: Plan, boat: Boat) -> List<Trouble> {
  remarks_on(plan, passage.voyages(plan)).filter(it => it.boat == boat).map(it => it.trouble)
}

test "the first draft has trouble of every kind, in the order that it happens" {
  expect sentences(first_draft()) == [
    "500 t of wheat is still at Harlan Elevator when Big Otter sails.",
    "Egret reaches Crow Crossing Fri 03:12, needs 9.5 ft and finds 9.3 ft.",
    "Egret reaches Hogback Shoal Fri 20:18, needs 9.5 ft and finds 8.8 ft.",
    "Dutchman is unloaded at Marlow Landing Fri 22:04, 4 h 4 min after she’s due.",
    "Egret reaches Deacon Flats Sat 08:38, needs 9.5 ft and finds 8.7 ft.",
    "Egret waits 3 h 2 min at Port Ansel from Sat 14:42, behind Fair Dealer.",
  ]
}

// Big Otter finds 9.4 ft at Hogback Shoal, which floats a rake with 1,460 t.
test "exactly enough water clears, and one more ton in one barge doesn't" {
  var plan = first_draft()
  plan.load(Hold { boat: :big_otter, position: 2 }, 1460)
  expect troubles(plan, :big_otter) == [Trouble.left_ashore(420)]
  plan.load(Hold { boat: :big_otter, position: 2 }, 1461)
  expect troubles(plan, :big_otter) == [Trouble.left_ashore(419), :aground(94, 95)]
}

test "a tow is put aground by waiting for another, far upstream" {
  var plan = first_draft()
  plan.load(Hold { boat: :big_otter, position: 2 }, 1460)
  plan.depart(:ada_mae, at(:tue, 12))
  expect troubles(plan, :big_otter).has(:berth_busy(160, [:ada_mae]))
  expect troubles(plan, :big_otter).has(:aground(93, 94))
}

test "a tow that's unloaded on the very minute that it's due isn't late" {
  var plan = first_draft()
  plan.drop_barge(Hold { boat: :ada_mae, position: 4 })
  plan.drop_barge(Hold { boat: :ada_mae, position: 3 })

  // That's 240 miles at 10 minutes, three locks at 90 and three barges at 40: 46½ hours.
  plan.depart(:ada_mae, at(:thu, 1) + 30)
  for boat in [Boat.dutchman, :egret, :fair_dealer] { plan.depart(boat, at(:sun, 0)) }
  expect passage.voyages(plan)[0].unloaded() == at(:sat, 0)
  expect not troubles(plan, :ada_mae).has(:late)
  plan.depart(:ada_mae, at(:thu, 2))
  expect troubles(plan, :ada_mae).has(:late)
}

test "wheat ashore isn't new for naming the other wheat tow, but gravel at the same quarry is" {
  wheat = Remark { boat: :big_otter, place: :harlan, time: 0, trouble: :left_ashore(500) }
  gravel = Remark { boat: :cora_lee, place: :kettle, time: 0, trouble: :left_ashore(500) }
  expect not Remark { ..wheat, boat: :ada_mae, time: 90 }.is_new([gravel, wheat])
  expect Remark { ..gravel, boat: :fair_dealer }.is_new([gravel, wheat])
  expect wheat.is_new([])
}

// Each remark's minute and sentence. The model takes its times from the timetable, which is proved.
fn remarks_by_hand(plan: Plan) -> List<(Int, Text)> {
  voyages = passage.voyages(plan)
  var found = List<(Int, Text)>()
  for i, boat in Boat.all {
    (name, needed) = (boat.title, by_hand.water_needed(plan, boat))
    for call in voyages[i].calls {
      (place, arrival) = (call.place.title, day_and_time(call.arrives))
      if by_hand.water_found(plan, call) is some(water) and water < needed {
        depths = "needs {feet(needed)} and finds {feet(water)}"
        found.push((call.arrives, "{name} reaches {place} {arrival}, {depths}."))
      }

      if [boat.booking.from, boat.booking.to].has(call.place) and call.starts != call.arrives {
        (wait, ahead) = (duration(call.starts - call.arrives), by_hand.names_ahead(voyages, call))
        found.push((call.arrives, "{name} waits {wait} at {place} from {arrival}, behind {ahead}."))
      }

      if call.place == boat.booking.to and call.leaves > boat.booking.due {
        times = "{day_and_time(call.leaves)}, {duration(call.leaves - boat.booking.due)}"
        found.push((call.leaves, "{name} is unloaded at {place} {times} after she’s due."))
      }
    }
  }

  for booking in Booking.all {
    tows = plan.tows.filter(tow => tow.boat.booking == booking)
    left = booking.tons - tows.sum(tow => tow.barges.sum(barge => barge.tons))
    if left == 0 { continue }
    last = tows.sorted_by(tow => -voyages[Int(tow.boat)].calls[0].leaves)[0].boat
    pile = "{tonnage(left)} of {booking.title.lower_ascii()} is still at {booking.from.title}"
    found.push((voyages[Int(last)].calls[0].leaves, "{pile} when {last.title} sails."))
  }

  found.sorted()
}

test "any plan has the remarks that are worked out by hand, once each" (seed: Int) {
  plan = sample_plan(seed)
  written = remarks_on(plan, passage.voyages(plan)).map(remark => (remark.time, remark.sentence()))
  expect written.sorted() == remarks_by_hand(plan)
}

test "the sample plans include a clear sheet, every kind of trouble, and a queue of three" {
  sheets = List.filled_by(200, sample_plan).map(plan => remarks_on(plan, passage.voyages(plan)))
  expect sheets.any(remarks => remarks.is_empty())
  for title in ["Aground", "Berth busy", "Late", "Left ashore"] {
    expect sheets.any(remarks => remarks.any(remark => remark.trouble.title == title))
  }

  expect sheets.any(
    remarks => remarks.any(it => it.trouble is :berth_busy(_, behind) and behind.size > 1)
  )
}
