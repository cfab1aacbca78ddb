import test_tabs { css, open_tab }
import ./helpers { enter }
import ./samples { egret, saved_plan }

with test_tabs

test "text that doesn't read as a field's number is told what the field takes" {
  tab = open_tab("/")
  (field, too_fine, kept, takes) = each(
    ("Tons in barge 1", "1200.5", "1480", "Enter whole tons, 0 or more."),
    ("Gauge on Sat", "2.85", "2.8", "Enter feet from 0 to 8 in tenths."),
  )
  for (text, key) in [(too_fine, "enter"), ("lots", "tab"), ("99999999999999999999", "enter")] {
    tab.type(field, text)
    tab.press(key)
    expect tab.texts(css(".refusals span")) == ["{field}: {takes}"]
    tab.click("Dismiss")
    tab.focus("Start over")
    expect tab.value(field) == kept and tab.is_disabled("Undo")
  }
}

test "a load that's blank or below zero is told the same" {
  tab = open_tab("/")
  enter(tab, "Tons in barge 1", each("", "-5"))
  expect tab.is_visible("Enter whole tons, 0 or more.") and tab.value("Tons in barge 1") == "1480"
}

test "Shift says what it takes, for as long as its amount is refused" {
  tab = open_tab("/")
  for text in ["1200.5", "0", "lots", ""] {
    tab.type("Tons to shift", text)
    expect tab.is_visible("Enter whole tons, 1 or more.") and tab.is_disabled("Shift")
    tab.type("Tons to shift", "1")
    expect not tab.is_visible("Enter whole tons, 1 or more.")
  }
}

test "a figure is still read as people write it" {
  tab = open_tab("/")
  enter(tab, "Tons in barge 1", " 1,200 ")
  enter(tab, "Gauge on Sat", ".5")
  plan = saved_plan(tab) else panic("an entry is saved")
  expect plan.tow(egret).barges[0].tons == 1200 and plan.forecast.readings[5] == 5
}
