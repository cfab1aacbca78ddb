import test_tabs { BrowserTab, open_tab }
import ./first_draft { first_draft }
import ./helpers { agree_to_start_over, departure_of, enter, open_touch_screen, select_tow }
import ./pointing {
  Spot, ada_maes_dot, drag, egret_at_crow_crossing, egrets_dot, fridays_reading, on_chart,
}
import ./samples { saved_plan }

with test_tabs

test "typing and then dragging with a finger is the same as if Enter came between" {
  set_time_limit(300s)
  tab = open_touch_screen(width: 1280)
  for (field, text) in [("Tons in barge 1", "1000"), ("Gauge on Tue", "1.0")] {
    for (from, right, down) in [
      (ada_maes_dot, 60.0, 0.0),
      (egrets_dot, -60.0, 0.0),
      (fridays_reading, 0.0, -30.0),
      (Spot { within: "Load barge 1", x: 80.0, y: 8.0 }, -55.0, 0.0),
    ] {
      to = from.moved(right: right, down: down)
      agree_to_start_over(tab)
      select_tow(tab, "Egret")
      enter(tab, field, text)
      entered = saved_plan(tab)
      drag(tab, from, [to], by: :finger)
      expected = saved_plan(tab)
      expect expected != entered

      agree_to_start_over(tab)
      select_tow(tab, "Egret")
      tab.type(field, text)
      drag(tab, from, [to], by: :finger)
      expect saved_plan(tab) == expected
    }
  }
}

test "a figure that a finger's drag enters is a step of its own, before the drag's" {
  tab = open_touch_screen(width: 1400)
  tab.type("Tons in barge 1", "1000")
  drag(tab, egrets_dot, [egrets_dot.hours_later(-12.0)], by: :finger)
  expect departure_of(tab, "Egret") == "Thu 10:00" and tab.value("Tons in barge 1") == "1000"
  tab.tap("Undo")
  expect departure_of(tab, "Egret") == "Thu 22:00" and tab.value("Tons in barge 1") == "1000"
  tab.tap("Undo")
  expect tab.value("Tons in barge 1") == "1480" and tab.is_disabled("Undo")
}

fn figures(tab: BrowserTab) -> (Text, Text) {
  (tab.value("Tons in barge 1"), tab.value("Gauge on Fri"))
}

test "from any field, the keys undo and redo an entry, in both the plan and the field" {
  tab = open_tab("/")
  (field, text) =
    each(("Tons in barge 1", "1000"), ("Gauge on Fri", "7.0"), ("Tons to shift", "50"))
  before = figures(tab)
  enter(tab, field, text)
  (changed, after) = (saved_plan(tab), figures(tab))
  expect after != before

  for focused in [field, "Tons in barge 3", "Gauge on Sat", "Tons to shift"] {
    tab.press_in(focused, "ctrl+z")
    expect saved_plan(tab) == first_draft()
    expect figures(tab) == before
    tab.press("ctrl+shift+z")
    expect saved_plan(tab) == changed
    expect figures(tab) == after
  }
}

test "Ctrl+Z in the middle of typing leaves the last change alone" {
  tab = open_tab("/")
  tab.press_in("Departure of Egret", "left")
  tab.type(each("Tons in barge 1", "Gauge on Fri", "Tons to shift"), each("7", "lots"))
  tab.press("ctrl+z")
  expect departure_of(tab, "Egret") == "Thu 21:30"
}

test "Ctrl+Z after an entry that couldn't be read leaves the last change alone" {
  tab = open_tab("/")
  tab.press_in("Departure of Egret", "left")
  enter(tab, "Tons in barge 1", "lots")
  tab.press("ctrl+z")
  expect departure_of(tab, "Egret") == "Thu 21:30"
}

test "a swipe that scrolls the page leaves a half-typed figure unentered" {
  tab = open_touch_screen(width: 1400)
  tab.type("Tons in barge 1", "1")
  empty_sunday = on_chart(900.0, 300.0)
  start = each(egret_at_crow_crossing, empty_sunday)
  drag(tab, start, [start.moved(down: -100.0)], by: :finger)
  expect saved_plan(tab) is none and tab.is_focused("Tons in barge 1")
}
