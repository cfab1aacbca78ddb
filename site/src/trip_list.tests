import test_tabs { css, open_tab }
import ./helpers {
  agree_to_start_over, cautions_shown, give_trip, itinerary, move_tow, remarks_shown, select_tow,
  select_trip, selected_on_chart, tally, trips_shown, unloaded,
}

with test_tabs

test "Cora Lee takes the last of the wheat on a second trip" {
  set_time_limit(120s)
  tab = open_tab("/")
  give_trip(tab, "Cora Lee", "Wheat")
  expect trips_shown(tab) == ["Cora Lee Road gravel Mon 16:00", "Cora Lee (2) Wheat Wed 20:30"]
  expect tab.count(css(".empty-run")) == 0
  tab.click("Heaviest load")
  tab.click("Load 500 t for Wed 20:30")
  expect itinerary(tab)
    .any(line => line.starts_with("Lock 1") and line.contains("Wait 3 h 48 min for Big Otter."))
  expect unloaded(tab) == "Fri 07:28" and remarks_shown(tab).size == 5
  expect tally(tab) == ["40,400 t", "0 t", "40,400 t"] and tab.texts(css(".spare"))[2] == "2 spare"
  select_trip(tab, 1)
  expect unloaded(tab) == "Wed 17:22"
}

test "Big Otter's later trips run into a third week, and she can't be given a fourth" {
  set_time_limit(120s)
  tab = open_tab("/")
  move_tow(tab, "Big Otter", "Sunday", "18:00")
  give_trip(tab, "Big Otter", "Wheat")
  tab.click("Heaviest load")
  expect tab.count(css(".bars button")) == 1
  expect tab.has_text(css(".answer"), "Ordered for Sun 23:30 but casting off next Sat 11:20,")
  tab.click("Close")
  expect remarks_shown(tab)
    .has("Big Otter (2) can’t load at Harlan Elevator until next Sat 06:40, 131 h 50 min late.")
  expect unloaded(tab) == "week 3 Mon 04:00"
  expect cautions_shown(tab)
      .filter(line => line.ends_with("block the channel."))
      .map(line => "{line.cut_text(" would").0}")
    == List<Text>.filled(3, "Egret") + List<Text>.filled(4, "Big Otter")

  give_trip(tab, "Big Otter", "Barley")
  expect itinerary(tab)[0].starts_with("Port Ansel week 3 Mon 04:00 Load,")
  expect unloaded(tab) == "week 3 Wed 08:08"
  expect not tab.is_visible("Add trip") and tab.is_visible("A boat makes at most 3 trips.")
}

test "cargo shifts between a boat's own trips, and goes ashore when one is removed" {
  tab = open_tab("/")
  give_trip(tab, "Egret", "Corn")
  tab.type("From barge", "Egret 2")
  tab.type("To barge", "No. 1")
  tab.click("Shift")
  expect tab.value("Tons in barge 1") == "100" and tally(tab)[1] == "500 t"
  tab.click("Remove the trip Egret (2)")
  expect tally(tab)[1] == "600 t" and tab.value("Tons in barge 2") == "1380"
  tab.click("Undo")
  expect tab.value("Tons in barge 1") == "100" and trips_shown(tab).size == 2
}

test "a new trip is for the first booking, if the one that was chosen has been cancelled" {
  tab = open_tab("/")
  tab.type("Booking for the new trip", "Barley")
  tab.click("Cancel the booking Barley")
  tab.click("Add trip")
  expect trips_shown(tab) == ["Egret Corn Thu 22:00", "Egret (2) Wheat Sun 23:30"]
  expect tally(tab) == ["35,500 t", "500 t", "36,000 t"]
  remarks = remarks_shown(tab)
  expect remarks.size == 7
  expect remarks.has(
    "Egret (2) can’t load at Harlan Elevator until next Tue 01:34, 29 h 24 min late."
  )
}

test "a change is told of each trip that's there before and after, whatever it was called" {
  tab = open_tab("/")
  give_trip(tab, "Cora Lee", "Wheat")
  expect not tab.has_text(css(".knock-on"), "Cora Lee")
  tab.type("Time of departure", "00:00")

  // Without the gravel trip she casts off as ordered, and not at 20:02.
  tab.click("Remove the trip Cora Lee")
  expect trips_shown(tab) == ["Cora Lee Wheat Wed 00:00"]
  expect tab.texts(css(".knock-on .ink-cora_lee")) == ["Cora Lee finishes 20 h 2 min sooner."]
  tab.click("Undo")
  expect tab.texts(css(".knock-on .ink-cora_lee")) == ["Cora Lee (2) finishes 20 h 2 min later."]
}

test "a trip that was added isn't mistaken for the one that Start over brings back" {
  tab = open_tab("/")
  tab.click("Remove the trip Egret")
  give_trip(tab, "Egret", "Barley")
  expect trips_shown(tab) == ["Egret Barley Wed 18:00"]
  agree_to_start_over(tab)
  expect trips_shown(tab) == ["Egret Corn Thu 22:00"] and remarks_shown(tab).size == 6
  expect tab.count(css(".knock-on .ink-egret")) == 0
}

test "the keyboard adds, chooses and removes trips, and the focus is never lost" {
  tab = open_tab("/")
  for number in 2..=3 {
    tab.press_in("Add trip", "enter")
    expect tab.is_focused(css(".trips li:nth-child({number}) .choice"))
  }

  tab.press("shift+tab")
  expect tab.is_focused("Remove the trip Egret (2)")
  tab.press("enter")
  expect trips_shown(tab).size == 2 and tab.is_focused(css(".trips"))
  tab.press_in(css(".trips li:first-child .choice"), "space")
  expect selected_on_chart(tab) == ["Egret"]
}

test "a trip's orders close if another tab removes it, and follow it if its place changes" {
  (tab, other) = (open_tab("/"), open_tab("/"))
  tab.click("Captain’s orders")
  select_tow(other, "Ada Mae")
  other.click("Remove the trip Ada Mae")
  expect tab.is_visible("Sailing orders: M/V Egret")
  select_tow(other, "Egret")
  other.click("Remove the trip Egret")
  expect tab.count(css("dialog")) == 0
}
