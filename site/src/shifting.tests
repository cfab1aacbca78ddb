import test_tabs { css, open_tab }
import ./helpers { enter, select_tow, tally }

with test_tabs

test "cargo shifts between barges, and trimming levels it again" {
  tab = open_tab("/")
  tab.type("To barge", "No. 3")
  tab.click("Shift")
  tab.click("Shift")
  expect tab.texts(css(".draft")) == ["8.0 ft", "9.0 ft", "10.0 ft", "9.0 ft", "9.0 ft"]
  expect tally(tab) == ["39,900 t", "500 t", "40,400 t"]
  tab.click("Trim all level")
  expect tab.texts(css(".draft")) == List.filled(5, "9.0 ft")
}

test "wheat shifts to the other wheat tow, until its barge is full" {
  tab = open_tab("/")
  select_tow(tab, "Big Otter")
  tab.type("Tons to shift", "900")
  tab.type("From barge", "No. 7")
  tab.type("To barge", "Ada Mae 2")
  tab.click("Shift")
  expect tab.is_visible("Shifted only 748 t: the second barge is full.")
  expect tab.value("Tons in barge 7") == "152"
  select_tow(tab, "Ada Mae")
  expect tab.value("Tons in barge 2") == "2288"
}

test "a shift stops when the first barge is empty, and trimming says how deep she then sits" {
  tab = open_tab("/")
  enter(tab, "Tons in barge 1", "60")
  tab.click("Shift")
  expect tab.is_visible("Shifted only 60 t: the first barge is empty.")
  tab.click("Trim all level")
  expect tab.is_visible("Egret is trimmed to 7.6 ft.")
  expect List.filled_by(5, i => tab.value("Tons in barge {i + 1}"))
    == ["1180", "1200", "1200", "1200", "1200"]
  expect tally(tab) == ["38,480 t", "1,920 t", "40,400 t"]
}

test "nothing shifts without an amount and two barges that are still in the tow" {
  tab = open_tab("/")
  tab.type("To barge", "No. 5")
  expect tab.is_enabled("Shift")
  match each(0..3) {
    0 => tab.type("Tons to shift", "")
    1 => tab.type("From barge", "No. 5")
    else => tab.click("Drop barge 5")
  }

  expect tab.is_disabled("Shift")
}
