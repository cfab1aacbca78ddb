import test_tabs { BrowserTab, css, open_tab, role }
import ./helpers {
  cast_off_on_orders, departure_of, enter, give_trip, hand_to, move_tow, remarks_shown, select_tow,
  select_trip, tally,
}
import ./samples { sample_plan, saved_plan, show_plan, varied_plan }

with test_tabs

test "the heaviest load clears every shoal, and the rest stays ashore" {
  tab = open_tab("/")
  tab.click("Heaviest load")
  expect tab.texts(css(".answer")) == [
    "Leaving Thu 22:00, she clears the whole trip with 6,700 t, trimmed to 8.3 ft. "
      + "One more ton would put her aground at Deacon Flats.",
  ]
  expect tab.has_text(css("dialog ol"), "700 t of corn is still at Marlow Landing")
  tab.click("Load 6,700 t for Thu 22:00")
  expect tab.texts(css(".sounding")) == ["+0.5 ft", "+0.1 ft", "0.0 ft"]
  expect tally(tab) == ["39,200 t", "1,200 t", "40,400 t"]
}

test "taking another departure moves the tow and loads it, in one step" {
  tab = open_tab("/")
  tab.click("Heaviest load")
  tab.click("Wed 18:00: 7,200 t")
  tab.click("Load 7,200 t for Wed 18:00")
  expect departure_of(tab, "Egret") == "Wed 18:00" and tab.value("Tons in barge 5") == "1440"
  tab.click("Undo")
  expect departure_of(tab, "Egret") == "Thu 22:00" and tab.value("Tons in barge 5") == "1480"
}

test "asking changes nothing, and marks the departures that would be late" {
  tab = open_tab("/")
  tab.click("Heaviest load")
  expect tab.count(css(".bars button")) == 18 and tab.count(css(".bars .late")) == 10

  // The last departure takes 4,800 t, and the first takes 7,200 t.
  expect tab.attribute(css(".bars button:last-child .bar"), "style")?.contains("66%") == true
  tab.click(css(".bars button:last-child"))
  tab.click("Close")
  expect departure_of(tab, "Egret") == "Thu 22:00" and tab.is_disabled("Undo")
}

test "the answer says when it's the cargo or the hulls that run out" {
  tab = open_tab("/")
  select_tow(tab, "Ada Mae")
  tab.click("Heaviest load")
  expect tab.has_text(css(".answer"), "7,780 t, trimmed to 9.1 ft. There’s no more wheat to load.")
  tab.click("Close")
  tab.click("Add a standard barge")
  for _ in 0..5 { tab.click("Drop barge 1") }
  tab.click("Heaviest load")
  expect tab.has_text(css(".answer"), "1,036 t, trimmed to 9.0 ft. Every barge is full.")
}

test "a later trip with no cargo left to load is offered 0 t" {
  tab = open_tab("/")
  give_trip(tab, "Egret", "Corn")
  tab.click("Heaviest load")
  expect tab.count(css(".bars button")) == 1 and tab.is_visible("Load 0 t for Sun 23:30")
  expect tab.texts(css(".answer")) == [
    "Ordered for Sun 23:30 but casting off next Mon 14:12, she clears the whole trip with 0 t, "
      + "trimmed to 1.6 ft. There’s no more corn to load.",
  ]
}

test "there's an answer even with the gauge at zero, and every shoal closed all week" {
  tab = open_tab("/")
  for midnight in 0..8 { enter(tab, "Gauge on {day_name(midnight * day)}", "0") }
  expect tab.texts(css(".closures text")) == List<Text>.filled(4, "closed all week")
  tab.click("Heaviest load")
  expect tab.texts(css(".answer")) == [
    "Leaving Thu 22:00, she clears the whole trip with 3,200 t, trimmed to 4.8 ft. "
      + "One more ton would put her aground at Hogback Shoal.",
  ]
}

fn take_egrets_heaviest(tab: BrowserTab) {
  tab.click("Heaviest load")
  tab.click("Load 6,700 t for Thu 22:00")
}

fn try_otter_on_thursday(tab: BrowserTab) {
  select_tow(tab, "Big Otter")
  tab.click("Heaviest load")
  tab.click(css(`.bars [aria-label^="Thu 00:00: 7,999 t"]`))
}

test "the answer marks and counts the remarks that the present sheet doesn't have" {
  tab = open_tab("/")
  take_egrets_heaviest(tab)
  try_otter_on_thursday(tab)
  expect tab.texts(css("dialog h3")) == ["The sheet would then have 8 remarks, 4 new"]
  expect tab.count(css("dialog li")) == 8 and tab.texts(css(".new")) == List.filled(4, "New")
  expect tab.texts(css("dialog .new + span")) == [
    "Egret reaches Hogback Shoal Fri 21:18, needs 8.8 ft and finds 8.7 ft.",
    "Egret reaches Deacon Flats Sat 11:00, needs 8.8 ft and finds 8.6 ft.",
    "Egret waits 4 h 4 min at Port Ansel from Sat 16:36, behind Big Otter.",
    "Big Otter is unloaded at Port Ansel Sat 20:40, 20 h 40 min after she’s due.",
  ]
}

test "a load that would ground another tow says so, on its bar too, and can still be taken" {
  tab = open_tab("/")
  take_egrets_heaviest(tab)
  try_otter_on_thursday(tab)
  expect tab.texts(role(:alert)) == ["Egret would ground at Hogback Shoal and Deacon Flats."]
  expect tab.count(css(".hazard")) == 1 and tab.count(css(`.bars [aria-label*="ground"]`)) == 1
  marked = css(".bars button:has(.hazard)")
  expect tab.name_of(marked) == "Thu 00:00: 7,999 t, late, would ground another tow"

  tab.click(css(".bars button:first-child"))
  expect tab.texts(role(:alert)) == []
  tab.click(marked)
  tab.click("Load 7,999 t for Thu 00:00")
  expect remarks_shown(tab).count(remark => remark.starts_with("Egret reaches")) == 2
}

test "a warning goes above the list, and doesn't move the bars from under the pointer" {
  tab = open_tab("/")
  tab.resize(each(390, 1366), 800)
  take_egrets_heaviest(tab)
  try_otter_on_thursday(tab)
  (bars, warning) = (tab.bounding_box(css(".bars")), tab.bounding_box(role(:alert)))
  expect warning.y + warning.height <= tab.bounding_box(css("dialog h3")).y
  tab.click(css(".bars button:first-child"))
  expect tab.bounding_box(css(".bars")) == bars
}

test "a tow that's aground already isn't news, though it would ground later" {
  tab = open_tab("/")
  try_otter_on_thursday(tab)
  expect tab.texts(role(:alert)) == [] and tab.count(css(".hazard")) == 0
  expect tab.texts(css("dialog h3")) == ["The sheet would then have 9 remarks, 3 new"]
  expect tab.texts(css("dialog .new + span")) == [
    "Big Otter waits 3 h 2 min at Port Ansel from Sat 16:00, behind Fair Dealer.",
    "Big Otter is unloaded at Port Ansel Sat 23:42, 23 h 42 min after she’s due.",
    "Egret is unloaded at Port Ansel Sun 03:02, 3 h 2 min after she’s due.",
  ]
}

test "the Load button takes the offer that it names, and leaves the remarks that it foretold" {
  set_time_limit(120s)
  tab = open_tab("/")
  for seed in 0..12 {
    (plan, trip) = (sample_plan(seed), seed % 6)
    choices = offers_for(plan, trip)
    bar = seed * 5 % choices.size
    offer = choices[bar]

    show_plan(tab, plan)
    select_tow(tab, plan.name_of(trip))
    tab.click("Heaviest load")
    tab.click(css(".bars button:nth-child({bar + 1})"))
    foretold = tab.texts(css("dialog li span"))
    tab.click("Load {tonnage(offer.tons)} for {day_and_time(offer.departure)}")
    expect saved_plan(tab) == offer.taken
    expect remarks_shown(tab) == foretold
  }
}

test "the answer says when a late boat really casts off" {
  tab = open_tab("/")
  select_tow(tab, "Fair Dealer")
  hand_to(tab, "Egret")
  tab.click("Heaviest load")
  expect tab.texts(css(".answer")) == [
    "Ordered for Fri 18:00 but casting off Sun 19:16, she clears the whole trip with 5,000 t, "
      + "trimmed to 6.6 ft. One more ton would put her aground at Hogback Shoal.",
  ]
  tab.click("Load 5,000 t for Fri 18:00")
  expect cast_off_on_orders(tab) == "Sun 19:16"
}

test "the answer says when a busy berth lets her cast off" {
  tab = open_tab("/")
  move_tow(tab, "Ada Mae", "Tuesday", "14:00")
  tab.click("Heaviest load")
  expect tab.texts(css(".answer"))[0].starts_with(
    "Ordered for Tue 14:00 but casting off Tue 17:20, she clears the whole trip with 7,592 t"
  )
}

test "on any sheet, the time that the answer gives is on her orders once that load is taken" {
  set_time_limit(240s)
  tab = open_tab("/")
  var on_time = 0, held_up = 0
  for seed in 0..24 {
    plan = varied_plan(seed)
    trip = plan.trips().last() else continue
    show_plan(tab, plan)
    select_tow(tab, plan.tow(trip).boat.title)
    select_trip(tab, plan.trips_of(plan.tow(trip).boat).size)
    tab.click("Heaviest load")
    if seed % 3 == 0 { tab.click(css(".bars button:first-child")) }
    (opening, _) = tab.texts(css(".answer"))[0].cut(',')
    tab.click(css("dialog .primary"))

    ordered = departure_of(tab, plan.name_of(trip)) else panic("each tow has a departure")
    leaves = cast_off_on_orders(tab)
    if leaves == ordered {
      expect opening == "Leaving {leaves}"
      on_time += 1
    } else {
      expect opening == "Ordered for {ordered} but casting off {leaves}"
      held_up += 1
    }
  }

  expect on_time >= 3 and held_up >= 3
}
