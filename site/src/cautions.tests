import ./by_hand
import ./plan { Hold, first_draft }
import ./samples { ada_mae, egret, fair_dealer, varied_plan }
import ./units { at }
import ./water { Forecast }

fn told(plan: Plan, trip: Int) -> List<Text> {
  groundings_ahead(plan, trip).map(it => caution_of(plan, it))
}

test "any plan has the cautions that are worked out by hand, once each and in order" (
  seed: Int,
  choice: Size,
) {
  plan = varied_plan(seed)
  if plan.tows.is_empty() { return }
  trip = choice % plan.tows.size
  expect told(plan, trip) == by_hand.cautions(plan, voyages(plan), trip)
}

// Egret takes 96 miles at 13 minutes and a lock to reach Hogback Shoal, and Fair Dealer 24 at 7.
test "two tows that ground in the same minute are told of each other, and are listed in turn" {
  var plan = first_draft()
  plan.set_forecast(Forecast { readings: [0; 8] })
  plan.stow(fair_dealer, 0)
  plan.load(Hold { trip: fair_dealer, position: 0 }, 1500)
  plan.depart(fair_dealer, at(:fri, 17) + 30)
  plan.depart(ada_mae, at(:sun, 0))
  of_egret = "Egret would ground at Hogback Shoal Fri 20:18, and may block the channel."
  of_dealer = "Fair Dealer would ground at Hogback Shoal Fri 20:18, and may block the channel."
  expect told(plan, egret).has(of_dealer) and told(plan, fair_dealer).has(of_egret)
  expect told(plan, ada_mae).filter(line => line.contains("Fri 20:18")) == [of_egret, of_dealer]

  plan.put_off(fair_dealer, -30)
  expect not told(plan, fair_dealer).has(of_egret)
}
