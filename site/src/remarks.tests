import ./first_draft { first_draft }
import ./passage
import ./plan { Hold }
import ./units { at }

fn sentences(plan: Plan) -> List<Text> {
  remarks_on(plan, passage.voyages(plan)).map(remark => remark.sentence())
}

fn troubles(plan: Plan, boat: Boat) -> List<Trouble> {
  remarks_on(plan, passage.voyages(plan)).filter(it => it.boat == boat).map(it => it.trouble)
}

test "the first draft has trouble of every kind, in the order that it happens" {
  expect sentences(first_draft()) == [
    "500 t of wheat is still at Harlan Elevator when Big Otter sails.",
    "Egret reaches Crow Crossing Fri 03:12, needs 9.5 ft and finds 9.3 ft.",
    "Egret reaches Hogback Shoal Fri 20:18, needs 9.5 ft and finds 8.8 ft.",
    "Dutchman is unloaded at Marlow Landing Fri 22:04, 4 h 4 min after she’s due.",
    "Egret reaches Deacon Flats Sat 08:38, needs 9.5 ft and finds 8.7 ft.",
    "Egret waits 3 h 2 min at Port Ansel from Sat 14:42, behind Fair Dealer.",
  ]
}

// Big Otter finds 9.4 ft at Hogback Shoal, which floats a rake with 1,460 t.
test "exactly enough water clears, and one more ton in one barge doesn't" {
  var plan = first_draft()
  plan.load(Hold { boat: :big_otter, position: 2 }, 1460)
  expect troubles(plan, :big_otter) == [Trouble.left_ashore(420)]
  plan.load(Hold { boat: :big_otter, position: 2 }, 1461)
  expect troubles(plan, :big_otter) == [Trouble.left_ashore(419), :aground(94, 95)]
}

test "a tow is put aground by waiting for another, far upstream" {
  var plan = first_draft()
  plan.load(Hold { boat: :big_otter, position: 2 }, 1460)
  plan.depart(:ada_mae, at(:tue, 12))
  expect troubles(plan, :big_otter).has(:berth_busy(160, [:ada_mae]))
  expect troubles(plan, :big_otter).has(:aground(93, 94))
}

test "a tow that's unloaded on the very minute that it's due isn't late" {
  var plan = first_draft()
  plan.drop_barge(Hold { boat: :ada_mae, position: 4 })
  plan.drop_barge(Hold { boat: :ada_mae, position: 3 })

  // That's 240 miles at 10 minutes, three locks at 90 and three barges at 40: 46½ hours.
  plan.depart(:ada_mae, at(:thu, 1) + 30)
  for boat in [Boat.dutchman, :egret, :fair_dealer] { plan.depart(boat, at(:sun, 0)) }
  expect passage.voyages(plan)[0].unloaded() == at(:sat, 0)
  expect not troubles(plan, :ada_mae).has(:late)
  plan.depart(:ada_mae, at(:thu, 2))
  expect troubles(plan, :ada_mae).has(:late)
}
