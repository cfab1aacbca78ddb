// Ada Mae goes back up to Kettle Quarry for sand, once she has unloaded her wheat.
import test_tabs { css, open_tab, role }
import ./helpers {
  book_sand, cast_off_on_orders, cautions_shown, give_trip, itinerary, open_with_sand,
  remarks_shown, save_booking, select_tow, select_trip, tally, trips_shown, unloaded,
}
import ./samples { saved_plan }

with test_tabs

test "she runs empty to the sand, takes it all, and adds no remark" {
  set_time_limit(120s)
  tab = open_tab("/")
  fresh = remarks_shown(tab)
  book_sand(tab)
  give_trip(tab, "Ada Mae", "sand")
  expect itinerary(tab)[..6] == [
    "Port Ansel Wed 21:50 Leave empty, at 12 min a mile.",
    "Deacon Flats Thu 03:26 Expect 10.1 ft of water, 8.0 ft to spare.",
    "Lock 1 Thu 08:38 Wait 1 h 16 min for Dutchman. Lock through, out Thu 11:24.",
    "Hogback Shoal Thu 16:12 Expect 9.3 ft of water, 7.2 ft to spare.",
    "Kettle Quarry Thu 21:00 End of the empty run.",
    "Kettle Quarry Thu 21:10 Load, and cast off Fri 00:30.",
  ]

  tab.click("Heaviest load")
  expect tab.count(css(".bars button")) == 12
  expect tab.name_of(css(".bars button:first-child")) == "Fri 00:30: 6,000 t"
  expect tab.name_of(css(".bars button:last-child")) == "Sun 18:00: 5,304 t, late"
  tab.click("Load 6,000 t for Fri 00:30")
  expect tab.texts(css(".figures dd")) == ["6,000 t", "7.9 ft", "1 h 16 min", "Sat 01:44"]
  expect itinerary(tab)[6] == "Hogback Shoal Fri 05:18 Expect 9.2 ft of water, 1.3 ft to spare."
  expect remarks_shown(tab) == fresh
  tab.reload()
  expect remarks_shown(tab) == fresh and tally(tab) == ["45,900 t", "500 t", "46,400 t"]
}

test "putting off her first trip makes her late for the second" {
  set_time_limit(120s)
  tab = open_with_sand()
  fresh = remarks_shown(tab)
  select_trip(tab, 1)
  tab.type("Day of departure", "Tuesday")
  select_trip(tab, 2)
  expect trips_shown(tab) == ["Ada Mae Wheat Tue 10:00", "Ada Mae (2) sand Fri 00:30"]
  expect cast_off_on_orders(tab) == "Fri 23:04" and remarks_shown(tab).size == 10
  expect tab.texts(css(".remarks li b")).count(it => it == "Boat late") == 1
  expect cautions_shown(tab) == [
    "Ada Mae (2) can’t load at Kettle Quarry until Fri 19:44, 22 h 34 min late.",
    "Ada Mae (2) waits 6 min at Port Ansel from Sat 20:58, behind Egret.",
    "Ada Mae (2) is unloaded at Port Ansel Sun 00:24, 24 min after she’s due.",
    "Egret would ground at Hogback Shoal Fri 20:18, and may block the channel.",
    "Egret would ground at Deacon Flats Sat 08:38, and may block the channel.",
  ]

  tab.click("Undo")
  expect remarks_shown(tab) == fresh and unloaded(tab) == "Sat 01:44"
}

test "a heaviest load for her first trip warns of grounding her second" {
  set_time_limit(120s)
  tab = open_with_sand()
  select_trip(tab, 1)
  tab.click("Heaviest load")
  tab.click("Tue 12:00: 7,780 t")
  expect tab.texts(role(:alert)) == []
  tab.click("Tue 18:00: 7,592 t, would ground another tow")
  expect tab.count(css(`[aria-pressed="true"] .hazard`)) == 1
  expect tab.texts(role(:alert)) == ["Ada Mae (2) would ground at Hogback Shoal and Deacon Flats."]
  expect tab.texts(css("dialog .new + span")).filter(it => it.contains("reaches")) == [
    "Ada Mae (2) reaches Hogback Shoal Sun 00:32, needs 7.9 ft and finds 7.7 ft.",
    "Ada Mae (2) reaches Deacon Flats Sun 12:02, needs 7.9 ft and finds 7.8 ft.",
  ]
}

test "barges are added and dropped on both of her trips" {
  set_time_limit(120s)
  tab = open_with_sand()
  for _ in 0..2 { tab.click("Add a standard barge") }
  for number in 1..=2 {
    select_trip(tab, number)
    expect tab.count(css(".draft")) == 7 and tab.texts(css(".spare"))[0] == "3 spare"
  }

  expect itinerary(tab)[2].ends_with("Lock in two parts, out Thu 21:28.")
  expect remarks_shown(tab)
    .has("Ada Mae (2) can’t load at Kettle Quarry until Fri 07:04, 11 h 14 min late.")

  for _ in 0..2 { tab.click("Undo") }
  tab.click("Drop barge 1")
  expect tab.texts(css(".bookings td > .trouble")).filter(it => it.ends_with(" t"))
    == ["2,040 t", "1,254 t"]
  expect itinerary(tab)[4..6] == [
    "Kettle Quarry Thu 11:04 End of the empty run.",
    "Kettle Quarry Thu 21:50 Load, and cast off Fri 00:30.",
  ]
}

test "her trip follows the sand to another dock, and is her only one if the wheat is cancelled" {
  set_time_limit(120s)
  tab = open_with_sand()
  before = saved_plan(tab)
  tab.click("Change the booking sand")
  save_booking(tab, [("To", "Harlan Elevator")])
  expect tab.texts(css(".figures dd"))[0] == "6,000 t" and unloaded(tab) == "Sun 00:14"
  select_tow(tab, "Egret")
  expect itinerary(tab).any(it => it.starts_with("Lock 2") and it.contains("for Ada Mae (2)."))
  expect unloaded(tab) == "Sat 21:52"

  tab.click("Undo")
  tab.click("Cancel the booking Wheat")
  select_tow(tab, "Big Otter")
  expect trips_shown(tab) == [] and tab.count(css(".hull")) == 7
  select_tow(tab, "Ada Mae")
  expect trips_shown(tab) == ["Ada Mae sand Fri 00:30"] and cast_off_on_orders(tab) == "Fri 00:30"
  expect tab.count(css(".empty-run")) == 0 and tally(tab) == ["30,400 t", "0 t", "30,400 t"]
  expect tab.count(css(".knock-on .ink-ada_mae")) == 0
  tab.click("Undo")
  expect saved_plan(tab) == before and tally(tab) == ["45,900 t", "500 t", "46,400 t"]
}
