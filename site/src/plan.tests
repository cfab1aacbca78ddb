import ./opening_week { road_gravel, wheat }
import ./passage
import ./remarks { remarks_on }
import ./samples { ada_mae, big_otter, cora_lee, egret }
import ./units { at }

const ada_box = Hold { trip: ada_mae, position: 0 }
const otter_standard = Hold { trip: big_otter, position: 6 }

test "loading stops when the pile on the bank runs out" {
  var plan = first_draft()
  expect (plan.loaded(wheat), plan.ashore(wheat)) == (15_500, 500)
  plan.load(ada_box, 2200)
  expect (plan.barge(ada_box).tons, plan.ashore(wheat)) == (2040, 0)
}

test "loading stops when the hull is full, and unloading when it's empty" {
  var plan = first_draft()
  plan.load(otter_standard, 1300)
  expect (plan.barge(otter_standard).tons, plan.ashore(wheat)) == (1036, 364)
  plan.load(otter_standard, -5)
  expect (plan.barge(otter_standard).tons, plan.ashore(wheat)) == (0, 1400)
}

test "cargo shifts between tows of one booking, as far as there's room" {
  var plan = first_draft()
  expect plan.shift(otter_standard, ada_box, 800) == 748
  expect (plan.barge(otter_standard).tons, plan.barge(ada_box).tons) == (152, 2288)
}

test "wheat is never shifted into a gravel barge, or onto itself" {
  var plan = first_draft()
  expect plan.shift(ada_box, Hold { trip: cora_lee, position: 0 }, 100) == 0
  expect plan.shift(ada_box, ada_box, 100) == 0
  expect plan == first_draft()
}

test "a dropped barge's cargo goes ashore, and the last barge stays" {
  var plan = first_draft()
  for _ in 0..5 { plan.drop_barge(:cora_lee, 0) }
  expect (plan.tow(cora_lee).barges.size, plan.ashore(road_gravel), plan.spare(:box))
    == (1, 5250, 5)
}

test "barges are added until the tow is nine long, or none is spare" {
  var plan = first_draft()
  for _ in 0..3 { plan.add_barge(:cora_lee, :box) }
  expect (plan.tow(cora_lee).barges.size, plan.spare(:box)) == (6, 0)
  for _ in 0..5 { plan.add_barge(:cora_lee, :standard) }
  expect (plan.tow(cora_lee).barges.size, plan.spare(:standard)) == (9, 2)
}

test "a departure is on the half hour, after the trip is ready and within the week" {
  var plan = first_draft()
  for (asked, ordered) in [
    (at(:thu, 3) + 14, at(:thu, 3)),
    (at(:thu, 3) + 15, at(:thu, 3) + 30),
    (-1, at(:wed, 18)),
    (at(:sun, 99), at(:sun, 23) + 30),
  ] {
    plan.depart(egret, asked)
    expect plan.tow(egret).departure == ordered
  }
}

test "a saved plan reads back, unless its tons don't add up" {
  saved = json.encode(first_draft())
  expect json.try_decode<Plan>(saved) == first_draft()
  expect json.try_decode<Plan>(saved.replace("1540", "1541")) is none
}

test "a saved plan is refused if it has cargo or barges that don't exist" {
  saved = json.encode(first_draft())
  for (tons, pile) in [(1749, 4), (1751, -4)] {
    edited = saved.replace("1750", "{tons}").replace("[500,0,", "[500,{pile},")
    expect (json.try_decode<Plan>(edited) is none) == (pile < 0)
  }

  expect json.try_decode<Plan>(saved.replace("rake", "box")) is none
}

test "a saved plan with any one figure changed is refused, or else adds up and sails" (
  figure: Int,
) {
  saved = json.encode(first_draft())

  // These are a departure, a load, a pile and a reading.
  for (mark, was) in [(":", 600), (":", 1540), ("[", 500), ("[", 62)] {
    (before, some(after)) = saved.cut_text("{mark}{was}") else panic("the first draft has that")
    plan = json.try_decode<Plan>("{before}{mark}{figure}{after}") else continue
    expect plan.tows[0].tons() + plan.tows[1].tons() + plan.ashore(wheat) == 16_000
    expect passage.voyages(plan).all(voyage => 0 < voyage.unloaded() < 14 * 1440)
  }
}

// The page saved this before trips could be handed over.
const earlier_save = [
  `{"stet_version":2,"bookings":[[0,{"name":"Wheat","from":"harlan","to":"port_ansel",`,
  `"tons":16000,"due":7200}],[1,{"name":"Road gravel","from":"kettle","to":"harlan","tons":7000,`,
  `"due":5400}],[2,{"name":"Barley","from":"port_ansel","to":"marlow","tons":4400,"due":6840}],`,
  `[3,{"name":"Corn","from":"marlow","to":"port_ansel","tons":7400,"due":8640}],[4,`,
  `{"name":"Pea gravel","from":"kettle","to":"port_ansel","tons":5600,"due":9720}]],"piles":[0,`,
  `7000,4400,7400,5600,0,0,0,0,0,0,0],"hulls":[["box","box","rake","rake","rake"],["rake","rake",`,
  `"rake","rake","standard","standard","standard"],["box","box","box","box"],["rake","rake",`,
  `"standard","standard"],["rake","rake","rake","rake","rake"],["box","box","rake","rake",`,
  `"rake"]],"tows":[{"boat":"ada_mae","serial":0,"booking":0,"departure":600,`,
  `"barges":[{"hull":"box","tons":1540},{"hull":"box","tons":1540},{"hull":"rake","tons":1400},`,
  `{"hull":"rake","tons":1400},{"hull":"rake","tons":1400}]},{"boat":"ada_mae","serial":1,`,
  `"booking":0,"departure":7620,"barges":[{"hull":"box","tons":0},{"hull":"box","tons":0},`,
  `{"hull":"rake","tons":0},{"hull":"rake","tons":0},{"hull":"rake","tons":0}]},`,
  `{"boat":"big_otter","serial":0,"booking":0,"departure":2280,"barges":[{"hull":"rake",`,
  `"tons":1380},{"hull":"rake","tons":1380},{"hull":"rake","tons":1380},{"hull":"rake",`,
  `"tons":1380},{"hull":"standard","tons":900},{"hull":"standard","tons":900},{"hull":"standard",`,
  `"tons":900}]},{"boat":"cora_lee","serial":1,"booking":0,"departure":4110,`,
  `"barges":[{"hull":"box","tons":110},{"hull":"box","tons":126},{"hull":"box","tons":132},`,
  `{"hull":"box","tons":132}]},{"boat":"cora_lee","serial":2,"booking":2,"departure":6390,`,
  `"barges":[{"hull":"box","tons":0},{"hull":"box","tons":0},{"hull":"box","tons":0},`,
  `{"hull":"box","tons":0}]}],"forecast":{"readings":[62,56,48,41,38,28,21,16]}}`,
].join("")

test "a plan from before trips were handed over gives the answers that it gave then" {
  plan = json.try_decode<Plan>(earlier_save) else panic("it can be read")
  voyages = passage.voyages(plan)
  expect voyages.map(voyage => voyage.unloaded()) == [4190, 9530, 6670, 6178, 8818]
  expect remarks_on(plan, voyages).map(remark => remark.sentence(plan)) == [
    "7,000 t of road gravel is still at Kettle Quarry, with no tow.",
    "Big Otter waits 30 min at Port Ansel from Fri 10:00, behind Cora Lee (2).",
    "4,400 t of barley is still at Port Ansel when Cora Lee (2) sails.",
    "7,400 t of corn is still at Marlow Landing, with no tow.",
    "Cora Lee (2) is unloaded at Marlow Landing Sun 02:58, 32 h 58 min after she’s due.",
    "Ada Mae (2) is unloaded at Port Ansel Sun 14:50, 38 h 50 min after she’s due.",
    "5,600 t of pea gravel is still at Kettle Quarry, with no tow.",
  ]
}

test "a saved plan is refused if two of its trips can't be told apart" {
  for mark in [`"serial":1`, `"first_boat":"ada_mae","serial":0`] {
    expect json.try_decode<Plan>(earlier_save.replace(`"serial":2`, mark)) is none
  }
}
