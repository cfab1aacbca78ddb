import test_tabs { open_tab }
import ./bookings { Booking }
import ./helpers { departure_of, remarks_shown, tally }
import ./plan { Plan }
import ./units { at }

// The page saved this before it had bookings of her own, and gave these remarks on it.
const saved = [
  `{"tows":[`,
  `{"boat":"ada_mae","departure":3960,"barges":[`,
  `{"hull":"box","tons":1630},{"hull":"box","tons":1650},{"hull":"rake","tons":447},`,
  `{"hull":"rake","tons":1500},{"hull":"rake","tons":1500},{"hull":"rake","tons":0}]},`,
  `{"boat":"big_otter","departure":5370,"barges":[`,
  `{"hull":"rake","tons":1380},{"hull":"rake","tons":198},{"hull":"rake","tons":1608},`,
  `{"hull":"rake","tons":1880},{"hull":"standard","tons":900},{"hull":"standard","tons":900},`,
  `{"hull":"standard","tons":96},{"hull":"standard","tons":0}]},`,
  `{"boat":"cora_lee","departure":3960,"barges":[`,
  `{"hull":"box","tons":1750},{"hull":"box","tons":0}]},`,
  `{"boat":"dutchman","departure":4440,"barges":[`,
  `{"hull":"rake","tons":154},{"hull":"standard","tons":900},{"hull":"standard","tons":900},`,
  `{"hull":"rake","tons":36}]},`,
  `{"boat":"egret","departure":4410,"barges":[`,
  `{"hull":"rake","tons":1220},{"hull":"rake","tons":1308},{"hull":"rake","tons":1240},`,
  `{"hull":"rake","tons":423},{"hull":"rake","tons":1240},{"hull":"rake","tons":1880}]},`,
  `{"boat":"fair_dealer","departure":7020,"barges":[`,
  `{"hull":"box","tons":1180},{"hull":"box","tons":565},{"hull":"rake","tons":1080},`,
  `{"hull":"rake","tons":1080},{"hull":"rake","tons":1080},{"hull":"box","tons":0},`,
  `{"hull":"standard","tons":615},{"hull":"box","tons":0}]}],`,
  `"piles":[2311,5250,2410,89,0],"forecast":{"readings":[53,20,48,41,48,28,21,9]}}`,
].join("")

const remarks: List<Text> = [
  "5,250 t of road gravel is still at Kettle Quarry when Cora Lee sails.",
  "89 t of corn is still at Marlow Landing when Egret sails.",
  "2,410 t of barley is still at Port Ansel when Dutchman sails.",
  "Cora Lee reaches Crow Crossing Thu 05:54, needs 10.1 ft and finds 9.6 ft.",
  "Egret reaches Crow Crossing Thu 06:42, needs 11.5 ft and finds 9.6 ft.",
  "2,311 t of wheat is still at Harlan Elevator when Big Otter sails.",
  "Big Otter reaches Widow’s Bar Thu 21:54, needs 11.5 ft and finds 10.8 ft.",
  "Egret reaches Hogback Shoal Thu 23:48, needs 11.5 ft and finds 9.6 ft.",
  "Cora Lee is unloaded at Harlan Elevator Fri 04:14, 10 h 14 min after she’s due.",
  "Egret reaches Deacon Flats Fri 12:08, needs 11.5 ft and finds 10.2 ft.",
  "Big Otter reaches Crow Crossing Fri 15:30, needs 11.5 ft and finds 9.6 ft.",
  "Dutchman is unloaded at Marlow Landing Fri 21:22, 3 h 22 min after she’s due.",
  "Ada Mae is unloaded at Port Ansel Sat 02:30, 2 h 30 min after she’s due.",
  "Big Otter reaches Hogback Shoal Sat 09:54, needs 11.5 ft and finds 8.4 ft.",
  "Big Otter reaches Deacon Flats Sat 23:54, needs 11.5 ft and finds 8.2 ft.",
  "Big Otter is unloaded at Port Ansel Sun 10:50, 34 h 50 min after she’s due.",
]

test "an old save opens with the same answers, and can be changed" with test_tabs {
  tab = open_tab("/")
  tab.store(each(:unsent, :local), "plan", saved, is_heard: false)
  tab.reload()
  expect remarks_shown(tab) == remarks
  expect tally(tab) == ["30,340 t", "10,060 t", "40,400 t"]

  tab.press_in("Departure of Fair Dealer", "right")
  tab.reload()
  expect departure_of(tab, "Fair Dealer") == "Fri 21:30" and remarks_shown(tab) == remarks
}

test "a damaged old save is still refused" {
  expect json.try_decode<Plan>(saved) is not none
  for (was, now) in [("1630", "1631"), ("rake", "box"), ("egret", "dutchman"), ("3960", "0")] {
    expect json.try_decode<Plan>(saved.replace(was, now)) is none
  }
}

// If this fails, give old_save its own copy of these, and have the upgrade use that.
test "the opening bookings are still the ones that old saves were made with" {
  expect opening_bookings == [
    Booking { name: "Wheat", from: :harlan, to: :port_ansel, tons: 16_000, due: at(:sat, 0) },
    Booking { name: "Road gravel", from: :kettle, to: :harlan, tons: 7_000, due: at(:thu, 18) },
    Booking { name: "Barley", from: :port_ansel, to: :marlow, tons: 4_400, due: at(:fri, 18) },
    Booking { name: "Corn", from: :marlow, to: :port_ansel, tons: 7_400, due: at(:sun, 0) },
    Booking { name: "Pea gravel", from: :kettle, to: :port_ansel, tons: 5_600, due: at(:sun, 18) },
  ]
}

// An old save lists its piles in this order too.
expect Boat.all.map(boat => Int(booking_carried_by(boat))) == [0, 0, 1, 2, 3, 4]
