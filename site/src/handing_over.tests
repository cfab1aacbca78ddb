// Handing a trip to another boat, through the page.
import test_tabs { BrowserTab, css, open_tab }
import ./helpers {
  agree_to_start_over, departure_of, give_trip, hand_to, itinerary, open_touch_screen,
  open_with_sand, remarks_shown, select_tow, selected_in_list, tally, trips_shown, unloaded,
}

with test_tabs

fn loads(tab: BrowserTab) -> List<Text> {
  tab.texts(css(".hull")).map(hull => {
    (number, kind) = hull.cut(' ')
    "{kind else panic("a barge has a number and a hull")} {tab.value("Tons in barge {number}")}"
  })
}

fn knock_on(tab: BrowserTab) -> List<Text> { tab.texts(css(".knock-on b")) }

fn is_offered(tab: BrowserTab, boat: Str) -> Bool {
  tab.attribute(css(`[aria-label="Hand to"] option[value="` + boat + `"]`), "disabled") is none
}

test "Fair Dealer's trip goes to Ada Mae, and leaves her idle with her barges" {
  set_time_limit(120s)
  tab = open_tab("/")
  select_tow(tab, "Fair Dealer")
  hand_to(tab, "Ada Mae")
  if each(false, true) {
    tab.reload()
    tab.focus("Departure of Ada Mae (2)")
  }

  expect selected_in_list(tab) == ["Ada Mae (2) Pea gravel Fri 18:00"]
  expect loads(tab) == ["Box 1172", "Box 1188", "Rake 1080", "Rake 1080", "Rake 1080"]
  expect tab.texts(css(".draft")) == List<Text>.filled(5, "7.0 ft")
  lines = itinerary(tab)
  expect lines[0].starts_with("Port Ansel Wed 21:50 Leave empty")
  expect lines.has("Kettle Quarry Thu 21:00 End of the empty run.") and unloaded(tab) == "Sat 17:44"
  expect remarks_shown(tab)[5..]
    == ["Egret waits 3 h 2 min at Port Ansel from Sat 14:42, behind Ada Mae (2)."]
  select_tow(tab, "Fair Dealer")
  expect trips_shown(tab) == [] and tab.count(css(".hull")) == 5 and not tab.is_visible("Hand over")
}

test "nothing changes until the button is pressed, and it's the same trip on Undo and Redo" {
  set_time_limit(120s)
  tab = open_tab("/")
  expect tab.is_disabled("Hand over")
  tab.type("Hand to", "Cora Lee")
  expect trips_shown(tab) == ["Egret Corn Thu 22:00"] and tab.is_disabled("Undo")
  tab.click("Hand over")
  expect tab.is_disabled("Hand over") and tab.count(css(".toast")) == 0
  expect loads(tab).map(it => it[..3]) == ["Box", "Box", "Box", "Box"]
  expect tab.texts(css(".figures dd"))[..2] == ["7,400 t", "10.6 ft"]
  expect remarks_shown(tab).filter_map(it => it.strip_prefix("Cora Lee (2) reaches ")?.cut(' ').0)
    == ["Crow", "Hogback", "Deacon"]
  expect knock_on(tab) == ["Cora Lee (2) finishes 40 min sooner."]

  tab.click("Undo")
  expect selected_in_list(tab) == ["Egret Corn Thu 22:00"] and tab.is_disabled("Undo")
  expect loads(tab) == List<Text>.filled(5, "Rake 1480")
  expect knock_on(tab) == ["Egret finishes 40 min later."]
  tab.click("Redo")
  expect selected_in_list(tab) == ["Cora Lee (2) Corn Thu 22:00"]
  expect knock_on(tab) == ["Cora Lee (2) finishes 40 min sooner."]
}

test "a trip that's ordered for before the new boat is ready waits for her, and may come first" {
  tab = open_tab("/")
  select_tow(tab, "Cora Lee")
  hand_to(tab, "Egret")
  expect trips_shown(tab) == ["Egret Road gravel Wed 18:00", "Egret (2) Corn Thu 22:00"]
  expect loads(tab) == List<Text>.filled(5, "Rake 1400") and unloaded(tab) == "Fri 20:02"
  remarks = remarks_shown(tab)
  expect remarks.size == 8
  expect remarks.has("Egret (2) can’t load at Marlow Landing until Sat 04:08, 33 h 28 min late.")
}

test "an idle boat starts the week where the trip that she's handed loads" {
  tab = open_tab("/")
  select_tow(tab, "Fair Dealer")
  tab.click("Remove the trip Fair Dealer")
  select_tow(tab, "Dutchman")
  hand_to(tab, "Fair Dealer")
  expect trips_shown(tab) == ["Fair Dealer Barley Fri 12:00"] and tab.count(css(".empty-run")) == 0
  expect tab.texts(css(".figures dd"))[1] == "6.4 ft"
}

test "a trip goes between two of hers, and then she can't be chosen for another" {
  set_time_limit(120s)
  tab = open_with_sand()
  select_tow(tab, "Dutchman")
  hand_to(tab, "Ada Mae")
  expect trips_shown(tab)
    == ["Ada Mae Wheat Mon 10:00", "Ada Mae (2) Barley Wed 18:00", "Ada Mae (3) sand Fri 00:30"]
  expect knock_on(tab)[..2]
    == ["Ada Mae (2) finishes 7 h 50 min later.", "Ada Mae (3) finishes 41 h 26 min later."]
  expect remarks_shown(tab)
    .has("Ada Mae (3) reaches Hogback Shoal Sat 22:44, needs 7.9 ft and finds 7.8 ft.")
  select_tow(tab, "Egret")
  expect ["ada_mae", "big_otter", "cora_lee", "dutchman", "fair_dealer"].map(
    boat => is_offered(tab, boat)
  ) == [false, true, true, true, true]
  expect tab.count(css(`[aria-label="Hand to"] option[value="egret"]`)) == 0
}

test "a trip goes after one of hers that's ordered for the same time" {
  set_time_limit(120s)
  tab = open_with_sand()
  tab.type("Time of departure", "18:00")
  hand_to(tab, "Fair Dealer")
  expect trips_shown(tab) == ["Fair Dealer Pea gravel Fri 18:00", "Fair Dealer (2) sand Fri 18:00"]
  expect remarks_shown(tab)
    .has("Fair Dealer (2) can’t load at Kettle Quarry until Sun 15:38, 48 h 58 min late.")
  expect unloaded(tab) == "next Mon 20:12"
}

test "she's told of cargo that the new boat can't hold, and Undo stows it as it was" {
  tab = open_tab("/")
  select_tow(tab, "Big Otter")
  stowage = loads(tab)
  hand_to(tab, "Dutchman")
  expect tab.is_visible("Dutchman’s barges hold only 5,832 t, so 2,388 t of wheat goes ashore.")
  expect tally(tab) == ["37,512 t", "2,888 t", "40,400 t"]
  tab.click("Undo")
  expect loads(tab) == stowage and tally(tab)[1] == "500 t"
  expect departure_of(tab, "Big Otter") == "Tue 14:00"
}

test "a handed trip is the same trip to Start over" {
  tab = open_tab("/")
  hand_to(tab, "Cora Lee")
  agree_to_start_over(tab)
  expect selected_in_list(tab) == ["Egret Corn Thu 22:00"]
  expect knock_on(tab) == ["Egret finishes 40 min later."]
}

test "if a handed trip is removed, the panel stays with the boat that last had it" {
  tab = open_tab("/")
  hand_to(tab, "Cora Lee")
  tab.click("Remove the trip Cora Lee (2)")
  expect selected_in_list(tab) == ["Cora Lee Road gravel Mon 16:00"]
  tab.click("Undo")
  expect selected_in_list(tab) == ["Cora Lee (2) Corn Thu 22:00"]
  tab.click("Undo")
  tab.click("Remove the trip Egret")
  expect tab.is_visible("M/V Egret") and trips_shown(tab) == []
}

test "choosing a boat selects her first trip, though it was handed to her" {
  tab = open_tab("/")
  select_tow(tab, "Cora Lee")
  hand_to(tab, "Egret")
  if each(false, true) {
    tab.reload()
  } else {
    for boat in ["Ada Mae", "Egret"] { select_tow(tab, boat) }
  }

  expect selected_in_list(tab) == ["Egret Road gravel Wed 18:00"]
}

test "a trip's orders follow it when another tab hands it over" {
  set_time_limit(120s)
  (tab, other) = (open_tab("/"), open_tab("/"))
  tab.click("Captain’s orders")
  hand_to(other, "Cora Lee")
  expect tab.is_visible("Sailing orders: M/V Cora Lee (2)")
  expect tab.has_text(
    css(".charge"),
    "Capt. M. Lindqvist: run empty from Harlan Elevator, then take",
  )
}

test "a boat that's chosen, and then given her third trip in another tab, can't be handed a fourth" {
  set_time_limit(120s)
  (tab, other) = (open_tab("/"), open_tab("/"))
  tab.type("Hand to", "Cora Lee")
  give_trip(other, "Cora Lee", "Wheat")
  expect tab.is_enabled("Hand over")
  other.click("Add trip")
  expect tab.is_disabled("Hand over") and tab.value("Hand to") == ""
}

test "the keyboard hands a trip over and takes it back, and passes over a boat that has three" {
  set_time_limit(120s)
  tab = open_tab("/")
  for _ in 0..2 { give_trip(tab, "Ada Mae", "Wheat") }
  select_tow(tab, "Egret")
  tab.press_in("Time of departure", "tab")
  expect tab.is_focused("Hand to")
  for key in ["down", "down", "tab", "enter"] { tab.press(key) }
  expect selected_in_list(tab) == ["Cora Lee (2) Corn Thu 22:00"]
  expect tab.is_focused(css(".trips li:last-child .choice"))
  tab.press("ctrl+z")
  expect selected_in_list(tab) == ["Egret Corn Thu 22:00"]
  tab.press("ctrl+shift+z")
  expect selected_in_list(tab) == ["Cora Lee (2) Corn Thu 22:00"]
}

test "a finger hands a trip over on a phone, and the chart slides to its new departure" {
  set_time_limit(120s)
  tab = open_touch_screen()
  select_tow(tab, "Ada Mae")
  tab.type("Hand to", "Fair Dealer")
  tab.tap("Hand over")
  expect selected_in_list(tab) == ["Fair Dealer Wheat Fri 12:00"]
  expect not tab.overflows_horizontally(css("html"))
  expect 0.0 < tab.bounding_box(css(".tow.selected .grip")).x < 390.0
}
