import ./barges { Hull }
import ./opening_week { ForecastToTry }
import ./passage { groundings, voyages }
import ./plan { first_draft }
import ./samples { ada_mae, big_otter, egret, varied_plan }
import ./units { at, hour }
import ./water { Stage }

// Really loads the tow, and sails the whole plan.
fn clears(plan: Plan, trip: Int, tons: Int) -> Bool {
  var loaded = copy plan
  loaded.stow(trip, tons)
  groundings(loaded.tow(trip), voyages(loaded)[trip], loaded.forecast).is_empty()
}

fn with_readings(readings: [Stage; 8]) -> Plan {
  var plan = first_draft()
  for midnight, stage in readings { plan.set_reading(midnight, stage) }
  plan
}

// At 12 minutes a mile Egret finds 8.8 ft, so her five rakes may draw 8.3 ft, with 1,340 t each.
test "the water limits one tow, and the cargo that's booked limits another" {
  expect heaviest_load(first_draft(), egret) == 6700
  expect heaviest_load(first_draft(), ada_mae) == 7280 + 500
}

test "on a rising river, a slow heavy tow clears where a lighter one comes too soon" {
  var plan = with_readings([0, 0, 0, 0, 40, 80, 80, 80])
  plan.depart(egret, at(:fri, 0) + 30)
  expect not clears(plan, egret, 6999)
  expect heaviest_load(plan, egret) == 7000
}

type FirstTrip = Int where 0 <= it < 6
type HourOfWeek = Int where 0 <= it < 168

test "the answer clears when it's really loaded, and nothing heavier does" (
  readings: [Stage; 8],
  hours: [HourOfWeek; 6],
  trip: FirstTrip,
  added: [Hull; 2],
) {
  var plan = with_readings(readings)
  for other, time in hours { plan.depart(other, time * hour) }
  for hull in added { plan.add_barge(plan.tow(trip).boat, hull) }

  expect_heaviest(plan, trip)
}

test "the answer is right for a later trip, which waits on the boat's earlier ones" (seed: Int) {
  set_time_limit(120s)
  plan = varied_plan(seed)
  trip = plan.trips().last_where(it => plan.follows(it)) else return
  expect_heaviest(plan, trip)
}

// Generated plans seldom have a tow this heavy.
test "the answer is also right for nine barges with all the wheat to draw on" {
  var plan = with_readings(ForecastToTry.all[each(0..3)].readings)
  plan.stow(ada_mae, 0)
  for _ in 0..2 { plan.add_barge(:big_otter, :box) }
  for hours in 24..168 by 7 {
    plan.depart(big_otter, hours * hour)
    expect_heaviest(plan, big_otter)
  }
}

fn expect_heaviest(plan: Plan, trip: Int) {
  best = heaviest_load(plan, trip)
  expect clears(plan, trip, best)
  most = min(plan.available(trip), room_at(plan.tow(trip).barges, greatest_draft))
  for tons in best + 1..=most {
    if tons == best + 1 or tons % 100 == 0 { expect not clears(plan, trip, tons) }
  }
}
