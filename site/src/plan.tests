import ./first_draft { first_draft, road_gravel, wheat }
import ./passage
import ./samples { ada_mae, big_otter, cora_lee, egret }
import ./units { at }

const ada_box = Hold { trip: ada_mae, position: 0 }
const otter_standard = Hold { trip: big_otter, position: 6 }

test "loading stops when the pile on the bank runs out" {
  var plan = first_draft()
  expect (plan.loaded(wheat), plan.ashore(wheat)) == (15_500, 500)
  plan.load(ada_box, 2200)
  expect (plan.barge(ada_box).tons, plan.ashore(wheat)) == (2040, 0)
}

test "loading stops when the hull is full, and unloading when it's empty" {
  var plan = first_draft()
  plan.load(otter_standard, 1300)
  expect (plan.barge(otter_standard).tons, plan.ashore(wheat)) == (1036, 364)
  plan.load(otter_standard, -5)
  expect (plan.barge(otter_standard).tons, plan.ashore(wheat)) == (0, 1400)
}

test "cargo shifts between tows of one booking, as far as there's room" {
  var plan = first_draft()
  expect plan.shift(otter_standard, ada_box, 800) == 748
  expect (plan.barge(otter_standard).tons, plan.barge(ada_box).tons) == (152, 2288)
}

test "wheat is never shifted into a gravel barge, or onto itself" {
  var plan = first_draft()
  expect plan.shift(ada_box, Hold { trip: cora_lee, position: 0 }, 100) == 0
  expect plan.shift(ada_box, ada_box, 100) == 0
  expect plan == first_draft()
}

test "a dropped barge's cargo goes ashore, and the last barge stays" {
  var plan = first_draft()
  for _ in 0..5 { plan.drop_barge(:cora_lee, 0) }
  expect (plan.tow(cora_lee).barges.size, plan.ashore(road_gravel), plan.spare(:box))
    == (1, 5250, 5)
}

test "barges are added until the tow is nine long, or none is spare" {
  var plan = first_draft()
  for _ in 0..3 { plan.add_barge(:cora_lee, :box) }
  expect (plan.tow(cora_lee).barges.size, plan.spare(:box)) == (6, 0)
  for _ in 0..5 { plan.add_barge(:cora_lee, :standard) }
  expect (plan.tow(cora_lee).barges.size, plan.spare(:standard)) == (9, 2)
}

test "a departure is on the half hour, after the trip is ready and within the week" {
  var plan = first_draft()
  for (asked, ordered) in [
    (at(:thu, 3) + 14, at(:thu, 3)),
    (at(:thu, 3) + 15, at(:thu, 3) + 30),
    (-1, at(:wed, 18)),
    (at(:sun, 99), at(:sun, 23) + 30),
  ] {
    plan.depart(egret, asked)
    expect plan.tow(egret).departure == ordered
  }
}

test "a saved plan reads back, unless its tons don't add up" {
  saved = json.encode(first_draft())
  expect json.try_decode<Plan>(saved) == first_draft()
  expect json.try_decode<Plan>(saved.replace("1540", "1541")) is none
}

test "a saved plan is refused if it has cargo or barges that don't exist" {
  saved = json.encode(first_draft())
  for (tons, pile) in [(1749, 4), (1751, -4)] {
    edited = saved.replace("1750", "{tons}").replace("[500,0,", "[500,{pile},")
    expect (json.try_decode<Plan>(edited) is none) == (pile < 0)
  }

  expect json.try_decode<Plan>(saved.replace("rake", "box")) is none
}

test "a saved plan with any one figure changed is refused, or else adds up and sails" (
  figure: Int,
) {
  saved = json.encode(first_draft())

  // These are a departure, a load, a pile and a reading.
  for (mark, was) in [(":", 600), (":", 1540), ("[", 500), ("[", 62)] {
    (before, some(after)) = saved.cut_text("{mark}{was}") else panic("the first draft has that")
    plan = json.try_decode<Plan>("{before}{mark}{figure}{after}") else continue
    expect plan.tows[0].tons() + plan.tows[1].tons() + plan.ashore(wheat) == 16_000
    expect passage.voyages(plan).all(voyage => 0 < voyage.unloaded() < 14 * 1440)
  }
}
