// Generated plans, for the tests of the remarks, the offers and the orders.
import json
import random { Rng }
import test_tabs { BrowserTab }
import ./barges { Hull, greatest_load, room_at }
import ./bookings { Booking }
import ./fleet { Boat }
import ./plan { Hold, Plan, first_draft }
import ./river { docks }
import ./trips { add_trip }
import ./units { at, day }
import ./water { highest_stage }

// The trips of the first draft.
pub const ada_mae = 0
pub const big_otter = 1
pub const cora_lee = 2
pub const dutchman = 3
pub const egret = 4
pub const fair_dealer = 5

pub fn cleared_plan() -> Plan {
  var plan = first_draft()
  plan.add_barge(:egret, :rake)
  plan.depart(egret, at(:thu, 12))
  plan.stow(egret, 7400)
  plan.stow(ada_mae, 7780)
  plan.depart(dutchman, at(:wed, 6))
  plan
}

// The cleared plan, changed a little or a lot. One that was wholly random would have every kind of
// trouble at once, and never be cleared to sail.
pub fn sample_plan(seed: Int) -> Plan {
  var plan = cleared_plan(), rng = random.new(seed)
  for _ in 0..[1, 2, 5, 20, 60, 200][rng.below(6)] { disturb(edit plan, edit rng) }
  plan
}

fn disturb(edit plan: Plan, edit rng: Rng) {
  trip = rng.below(plan.tows.size)
  hold = Hold { trip, position: rng.below(plan.tow(trip).barges.size) }
  match rng.below(7) {
    0 => plan.put_off(trip, rng.below(2 * day) - day)

    // Leaving with another tow makes queues and ties.
    1 => plan.depart(trip, plan.tows[rng.below(plan.tows.size)].departure)
    2 => plan.add_barge(plan.tow(trip).boat, Hull.all[rng.below(3)])
    3 => plan.drop_barge(plan.tow(trip).boat, hold.position)
    4 => plan.set_reading(rng.below(8), rng.below(highest_stage + 1))
    else => plan.load(hold, rng.below(greatest_load + 1))
  }
}

// A sample plan in which bookings and trips have come, gone and changed boats, a little or a lot.
pub fn varied_plan(seed: Int) -> Plan {
  var plan = sample_plan(seed), rng = random.new(seed)
  for _ in 0..[0, 1, 3, 8, 20, 40][rng.below(600) / 100] {
    rearrange(edit plan, edit rng)
    if not plan.tows.is_empty() { disturb(edit plan, edit rng) }
  }

  plan
}

fn rearrange(edit plan: Plan, edit rng: Rng) {
  ids = plan.bookings.keys()
  if ids.is_empty() { return }
  id = ids[rng.below(ids.size)]
  match rng.below(20) {
    0..=2 => if not plan.tows.is_empty() { plan.remove_trip(rng.below(plan.tows.size)) }
    3..=5 => _ = plan.book(any_booking(edit rng)) catch :name_taken(_) | :too_many { return }
    6..=7 => plan.rebook(id, any_booking(edit rng)) catch :name_taken(_) | :fewer_than_loaded(_) {}
    8 => if ids.size > 3 { plan.cancel_booking(id) }
    9..=12 => if not plan.tows.is_empty() {
      _ = plan.hand_over(rng.below(plan.tows.size), Boat.all[rng.below(6)])
    }
    else => add_trip(edit plan, Boat.all[rng.below(6)], id)
  }
}

// Twelve bookings and eighteen trips, which all load at Harlan and are ordered for the same time.
pub fn crowded_plan(time: Int) -> Plan {
  var plan = first_draft()
  for i in 0..12 {
    lot = Booking {
      name: "Wide, mixed wheat {i.zero_pad(2)}",
      from: :harlan,
      to: :port_ansel,
      tons: 50_000,
      due: 0,
    }

    if i < 5 { plan.rebook(i, lot) } else { _ = plan.book(lot) }
  }

  for boat in Boat.all {
    for _ in 0..2 { add_trip(edit plan, boat, 5 + Int(boat) / 2) }
  }

  for trip in plan.trips() {
    plan.depart(trip, time)
    plan.stow(trip, room_at(plan.tow(trip).barges, 90))
  }

  plan
}

pub fn any_booking(edit rng: Rng) -> Booking {
  var ends = docks()
  rng.shuffle(edit ends)
  Booking {
    name: "Lot {rng.below(30)}",
    from: ends[0],
    to: ends[1],
    tons: 1 + rng.below(20_000),
    due: 30 * rng.below(14 * 48),
  }
}

// Puts a plan on the page, as if another tab had saved it.
pub fn show_plan(tab: BrowserTab, plan: Plan) { tab.store(:unsent, "plan", json.encode(plan)) }

// A plan only counts as saved if it would outlast a crash.
pub fn saved_plan(tab: BrowserTab) -> Plan? {
  json.try_decode<Plan>(try tab.stored(:unsent, "plan"))
}
