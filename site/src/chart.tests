import test_tabs { BrowserTab, css, open_tab }
import ./helpers { move_tow, selected_on_chart }
import ./opening_week { pea_gravel }
import ./plan { first_draft }
import ./pointing { let_go, on_chart, press_on }
import ./samples { crowded_plan, show_plan }
import ./trips { add_trip }
import ./units { at }

with test_tabs

// Monday 00:00 is at x = 142, an hour is 5 wide, mile 240 is at y = 56, and a mile is 1.6 high.
test "a tow's line has a corner at each place, and is level at each stop" {
  tab = open_tab("/")
  expect tab.count(css(".track")) == 6

  // Cora Lee loads from 13:20 to 16:00, and then takes 19 minutes a mile and 90 minutes a lock.
  expect tab.attribute(css(".ink-cora_lee .track"), "points")
    == "208.7,276.8 222.0,276.8 260.0,238.4 267.5,238.4 305.5,200.0 343.5,161.6 378.3,126.4 "
      + "385.8,126.4 420.7,91.2 455.5,56.0 468.8,56.0"
}

test "a wait is drawn where a tow queues" {
  tab = open_tab("/")
  expect tab.count(css(".ink-ada_mae.wait")) == 0

  // Big Otter waits half an hour for Cora Lee to clear Lock 3.
  expect tab.attribute(css(".ink-big_otter.wait"), "width") == "2.5"
}

test "a lockage in two parts is drawn as two bars" {
  tab = open_tab("/")
  expect tab.count(css(".ink-ada_mae .stop")) == 2 + 3
  expect tab.count(css(".ink-big_otter .stop")) == 2 + 3 * 2
}

// Egret needs 9.5 ft. Crow Crossing has that until the gauge drops under 4.0 ft, just after
// Thursday 08:00, and feels it 8 hours later.
test "selecting a tow hatches the times when each shoal is too shallow for it" {
  tab = open_tab("/")
  expect tab.texts(css(".closures text"))
    == ["closes Fri 14:01", "closes Thu 16:01", "closes Thu 10:35", "closes Fri 10:01"]
  expect tab.attribute(css(".crow_crossing rect"), "x") == "582.1"
  expect tab.attribute(css(".crow_crossing rect"), "y") == "189"
  expect tab.attribute(css(".crow_crossing rect"), "width") == "399.9"
  expect tab.texts(css(".sounding")) == ["−0.2 ft", "−0.7 ft", "−0.8 ft"]
  expect tab.count(css(".sounding.lacking")) == 3

  tab.click(css(".ink-cora_lee .grip"))
  expect tab.texts(css(".crow_crossing text")) == ["closes Wed 14:52"]
  expect tab.texts(css(".sounding")) == ["+0.9 ft", "+0.7 ft"]
  expect tab.count(css(".sounding.lacking")) == 0
}

test "brackets mark when the selected tow is ready and when it's due" {
  tab = open_tab("/")
  expect tab.attribute(css("path.ready"), "d")?.starts_with("M472") == true
  expect tab.attribute(css("path.due"), "d")?.starts_with("M862") == true
}

test "the days and the places are labeled where they fall" {
  tab = open_tab("/")
  expect tab.attribute(css("#chart .day", text: "Tuesday"), "x") == "322"
  expect tab.texts(css(`.place text[y="203"]`)) == ["150", "Crow Crossing"]
}

fn expect_whole_names(tab: BrowserTab, count: Int = 6) {
  frame = tab.bounding_box(css("#chart .frame"))
  written = tab.bounding_boxes(css(".tow .name"))
  numbers = tab.bounding_boxes(css(".mark circle"))
  expect written.size == count
  for i, name in written {
    expect frame.x <= name.x and name.x + name.width <= frame.x + frame.width
    expect not (numbers + written[..i]).any(other => name.overlaps(other))
  }
}

test "a name isn't cut off by the end of the week" {
  tab = open_tab("/")
  tab.resize(1366, 768)
  move_tow(tab, "Egret", "Sunday", "22:00")
  move_tow(tab, "Fair Dealer", "Sunday", "23:30")
  expect_whole_names(tab)
}

test "names stay clear of each other and of the remarks' numbers, when all the tows leave at once" {
  set_time_limit(120s)
  tab = open_tab("/")
  for time in [
    0,
    at(:wed, 0),
    at(:sat, 6),
    at(:sun, 0),
    at(:sun, 9),
    at(:sun, 16),
    last_departure,
  ] {
    var plan = first_draft()
    for trip in plan.trips() { plan.depart(trip, time) }
    show_plan(tab, plan)
    expect_whole_names(tab)
  }
}

test "eighteen names and all their remarks' numbers are whole and apart" {
  set_time_limit(120s)
  tab = open_tab("/")
  for time in [0, at(:thu, 0), last_departure] {
    show_plan(tab, crowded_plan(time))
    expect_whole_names(tab, count: 18)
    (margin, chart) = (tab.bounding_box(css("#places")), tab.bounding_box(css("#chart")))
    numbers = tab.bounding_boxes(css(".mark text"))
    expect numbers.size > 80
    for i, number in numbers {
      expect margin.x + margin.width <= number.x
        and number.x + number.width <= chart.x + chart.width
      expect not numbers[..i].any(other => number.overlaps(other))
    }
  }
}

test "a name steps aside for another tow's remark" {
  tab = open_tab("/")
  move_tow(tab, "Dutchman", "Saturday", "06:00")
  expect_whole_names(tab)
}

// Ada Mae is unloaded at Port Ansel Wed 21:50, and is back at Kettle Quarry Thu 21:00.
test "an empty run is drawn apart from the loaded trip, and a press on it chooses that trip" {
  var plan = first_draft()
  add_trip(edit plan, :ada_mae, pea_gravel)
  tab = open_tab("/")
  show_plan(tab, plan)
  expect tab.count(css(".track")) == 7 and tab.count(css(".unladen")) == 1
  expect tab.attribute(css(".empty-run"), "points")
    == "491.2,440.0 519.2,395.2 545.2,353.6 559.0,353.6 583.0,315.2 607.0,276.8 607.8,276.8 624.5,276.8"

  empty_run_at_deacon_flats = on_chart(519.0, 395.0)
  press_on(tab, empty_run_at_deacon_flats)
  let_go(tab)
  expect selected_on_chart(tab) == ["Ada Mae (2)"]
  expect tab.texts(css("aside h2")) == ["M/V Ada Mae (2)"]
  expect tab.attribute(css("path.ready"), "d")?.starts_with("M624.5") == true
}
