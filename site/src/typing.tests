import test_tabs { BrowserTab, css, open_tab }
import ./first_draft { first_draft }
import ./helpers { agree_to_start_over, departure_of, enter, open_touch_screen, select_tow }
import ./plan { Plan }
import ./samples { saved_plan }

with test_tabs

data Stroke { target: Text, from: (F64, F64), to: (F64, F64) }

fn plan_after(tab: BrowserTab, stroke: Stroke) -> Plan? {
  tab.finger_down(stroke.target, stroke.from.0, stroke.from.1)
  tab.finger_move(stroke.target, stroke.to.0, stroke.to.1)
  tab.finger_up()
  saved_plan(tab)
}

test "typing and then dragging with a finger is the same as if Enter came between" {
  set_time_limit(300s)
  tab = open_touch_screen(width: 1280)
  for (field, text) in [("Tons in barge 1", "1000"), ("Gauge on Tue", "1.0")] {
    // These are another tow's line, the selected tow's, a reading and a load's slider.
    for stroke in [
      Stroke { target: css("#chart"), from: (192.0, 56.0), to: (252.0, 56.0) },
      Stroke { target: css("#chart"), from: (612.0, 161.6), to: (552.0, 161.6) },
      Stroke { target: css("#gauge"), from: (622.0, 52.0), to: (622.0, 22.0) },
      Stroke { target: "Load barge 1", from: (80.0, 8.0), to: (25.0, 8.0) },
    ] {
      agree_to_start_over(tab)
      select_tow(tab, "Egret")
      enter(tab, field, text)
      entered = saved_plan(tab)
      expected = plan_after(tab, stroke)
      expect expected != entered

      agree_to_start_over(tab)
      select_tow(tab, "Egret")
      tab.type(field, text)
      expect plan_after(tab, stroke) == expected
    }
  }
}

test "a figure that a finger's drag enters is a step of its own, before the drag's" {
  tab = open_touch_screen(width: 1400)
  tab.type("Tons in barge 1", "1000")
  _ = plan_after(tab, Stroke { target: css("#chart"), from: (612.0, 161.6), to: (552.0, 161.6) })
  expect departure_of(tab, "Egret") == "Thu 10:00" and tab.value("Tons in barge 1") == "1000"
  tab.tap("Undo")
  expect departure_of(tab, "Egret") == "Thu 22:00" and tab.value("Tons in barge 1") == "1000"
  tab.tap("Undo")
  expect tab.value("Tons in barge 1") == "1480" and tab.is_disabled("Undo")
}

fn figures(tab: BrowserTab) -> (Text, Text) {
  (tab.value("Tons in barge 1"), tab.value("Gauge on Fri"))
}

test "from any field, the keys undo and redo an entry, in both the plan and the field" {
  tab = open_tab("/")
  (field, text) =
    each(("Tons in barge 1", "1000"), ("Gauge on Fri", "7.0"), ("Tons to shift", "50"))
  before = figures(tab)
  enter(tab, field, text)
  (changed, after) = (saved_plan(tab), figures(tab))
  expect after != before

  for focused in [field, "Tons in barge 3", "Gauge on Sat", "Tons to shift"] {
    tab.press_in(focused, "ctrl+z")
    expect saved_plan(tab) == first_draft()
    expect figures(tab) == before
    tab.press("ctrl+shift+z")
    expect saved_plan(tab) == changed
    expect figures(tab) == after
  }
}

test "Ctrl+Z in the middle of typing leaves the last change alone" {
  tab = open_tab("/")
  tab.press_in("Departure of Egret", "left")
  tab.type(each("Tons in barge 1", "Gauge on Fri", "Tons to shift"), each("7", "lots"))
  tab.press("ctrl+z")
  expect departure_of(tab, "Egret") == "Thu 21:30"
}

test "Ctrl+Z after an entry that couldn't be read leaves the last change alone" {
  tab = open_tab("/")
  tab.press_in("Departure of Egret", "left")
  enter(tab, "Tons in barge 1", "lots")
  tab.press("ctrl+z")
  expect departure_of(tab, "Egret") == "Thu 21:30"
}

test "a swipe that scrolls the page leaves a half-typed figure unentered" {
  tab = open_touch_screen(width: 1400)
  tab.type("Tons in barge 1", "1")
  (target, x, y) = each((css("#chart"), 638.0, 200.0), (css("#chart"), 900.0, 300.0))
  expect plan_after(tab, Stroke { target, from: (x, y), to: (x, y - 100.0) }) is none
  expect tab.is_focused("Tons in barge 1")
}
