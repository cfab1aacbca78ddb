import test_tabs { BrowserTab, css, open_tab }
import ./helpers { enter, move_tow, remarks_shown, select_tow, tally }
import ./samples { crowded_plan, show_plan }

with test_tabs

// This is the example in README.md.
test "the week can be cleared without touching the forecast" {
  tab = open_tab("/")
  expect remarks_shown(tab).size == 6
  tab.click("Add a rake barge")
  expect tab.texts(css(".knock-on")) == ["With that change: Egret finishes 40 min later."]
  tab.click("Heaviest load")
  expect tab.name_of(css(".bars button:nth-child(4)")) == "Thu 12:00: 7,400 t"
  tab.click("Thu 12:00: 7,400 t")
  expect tab.texts(css(".answer")) == [
    "Leaving Thu 12:00, she clears the whole trip with 7,400 t, trimmed to 7.8 ft. "
      + "There’s no more corn to load.",
  ]
  tab.click("Load 7,400 t for Thu 12:00")
  expect remarks_shown(tab).size == 2

  select_tow(tab, "Ada Mae")
  tab.click("Heaviest load")
  expect tab.texts(css(".answer")) == [
    "Leaving Mon 10:00, she clears the whole trip with 7,780 t, trimmed to 9.1 ft. "
      + "There’s no more wheat to load.",
  ]
  tab.click("Load 7,780 t for Mon 10:00")
  expect remarks_shown(tab)
    == ["Dutchman is unloaded at Marlow Landing Fri 22:04, 4 h 4 min after she’s due."]
  expect not tab.is_visible("Cleared to sail")

  select_tow(tab, "Dutchman")
  tab.type("Time of departure", "06:00")
  expect remarks_shown(tab) == [] and tab.is_visible("Cleared to sail")
  expect tally(tab) == ["40,400 t", "0 t", "40,400 t"]
}

test "a trip that runs past the end of the sheet is still judged" {
  tab = open_tab("/")
  tab.type("Day of departure", "Sunday")
  expect remarks_shown(tab)
    .has("Egret reaches Deacon Flats next Tue 08:38, needs 9.5 ft and finds 6.8 ft.")
  expect tab.count(css(`.mark circle[cx="991.0"]`)) == 4
}

fn otters_groundings(tab: BrowserTab) -> List<Text> {
  remarks_shown(tab).filter(remark => remark.starts_with("Big Otter reaches"))
}

test "a late tow's remarks, heaviest load and orders all go by a river that's still falling" {
  tab = open_tab("/")
  move_tow(tab, "Big Otter", "Sunday", "18:00")
  expect otters_groundings(tab) == [
    "Big Otter reaches Widow’s Bar Sun 23:08, needs 9.0 ft and finds 7.8 ft.",
    "Big Otter reaches Crow Crossing next Mon 19:00, needs 9.0 ft and finds 6.8 ft.",
    "Big Otter reaches Hogback Shoal next Tue 15:48, needs 9.0 ft and finds 6.3 ft.",
    "Big Otter reaches Deacon Flats next Wed 07:28, needs 9.0 ft and finds 6.4 ft.",
  ]

  tab.click("Captain’s orders")
  expect tab.texts(css("dialog td.wrap"))[9] == "AGROUND: 6.4 ft of water, 2.6 ft short."
  tab.click("Close")
  tab.click("Heaviest load")
  expect tab.is_visible("Load 5,368 t for Sun 18:00")
}

test "after the forecast, a drought stops at zero, and a rise isn't carried on" {
  tab = open_tab("/")
  move_tow(tab, "Big Otter", "Sunday", "18:00")
  tab.click("Drought")
  expect otters_groundings(tab).map(remark => remark[remark.size - 7..])
    == ["7.0 ft.", "6.0 ft.", "5.4 ft.", "5.6 ft."]

  tab.click("As issued")
  enter(tab, "Gauge on next Mon", "3.0")
  expect tab.texts(css(".sounding"))[0] == "0.0 ft"
  expect otters_groundings(tab).map(remark => remark[remark.size - 7..])
    == ["8.5 ft.", "8.3 ft.", "8.6 ft."]
}

test "only a narrow screen is told to swipe" {
  tab = open_tab("/")
  for (width, is_told) in [(390, true), (1440, false)] {
    tab.resize(width, 800)
    expect tab.is_visible("Swipe sideways for the rest of the week.") == is_told
  }
}

test "random use never breaks the page" {
  set_time_limit(120s)
  open_tab("/").run_random_steps(60)
}

test "with eighteen trips or none, the sheet fits a phone, and random use never breaks it" {
  set_time_limit(240s)
  var plan = crowded_plan(9000)
  for _ in 0..each(0, 18) { plan.remove_trip(0) }
  tab = open_tab("/")
  tab.resize(360, 800)
  show_plan(tab, plan)
  expect tab.count(css(".track")) == plan.tows.size and not tab.overflows_horizontally(css("html"))
  tab.run_random_steps(40)
}
