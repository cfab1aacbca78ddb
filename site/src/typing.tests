import test_tabs { BrowserTab, open_tab }
import ./helpers { departure_of, enter }
import ./plan { first_draft }
import ./samples { saved_plan }

with test_tabs

fn figures(tab: BrowserTab) -> (Text, Text) {
  (tab.value("Tons in barge 1"), tab.value("Gauge on Fri"))
}

test "from any field, the keys undo and redo an entry, in both the plan and the field" {
  tab = open_tab("/")
  (field, text) =
    each(("Tons in barge 1", "1000"), ("Gauge on Fri", "7.0"), ("Tons to shift", "50"))
  before = figures(tab)
  enter(tab, field, text)
  (changed, after) = (saved_plan(tab), figures(tab))
  expect after != before

  for focused in [field, "Tons in barge 3", "Gauge on Sat", "Tons to shift"] {
    tab.press_in(focused, "ctrl+z")
    expect saved_plan(tab) == first_draft()
    expect figures(tab) == before
    tab.press("ctrl+shift+z")
    expect saved_plan(tab) == changed
    expect figures(tab) == after
  }
}

test "Ctrl+Z in the middle of typing leaves the last change alone" {
  tab = open_tab("/")
  tab.press_in("Departure of Egret", "left")
  tab.type(each("Tons in barge 1", "Gauge on Fri", "Tons to shift"), each("7", "lots"))
  tab.press("ctrl+z")
  expect departure_of(tab, "Egret") == "Thu 21:30"
}

test "Ctrl+Z after an entry that couldn't be read leaves the last change alone" {
  tab = open_tab("/")
  tab.press_in("Departure of Egret", "left")
  enter(tab, "Tons in barge 1", "lots")
  tab.press("ctrl+z")
  expect departure_of(tab, "Egret") == "Thu 21:30"
}
