import test_tabs { css, open_tab }
import ./helpers { agree_to_start_over, departure_of }

with test_tabs

test "the tally has the tons loaded, ashore and booked" {
  tab = open_tab("/")
  expect tab.texts(css(".tally dd")) == ["39,900 t", "500 t", "40,400 t"]
}

test "Start over asks first, and declining changes nothing" {
  set_time_limit(120s)
  tab = open_tab("/")
  tab.type("Time of departure", "20:00")
  tab.click("Start over")
  expect tab.is_visible("Start over with a fresh sheet?")

  // An Enter that's pressed once too often declines too.
  match each(0..3) {
    0 => tab.click("Keep this plan")
    1 => tab.press("escape")
    else => tab.press("enter")
  }

  expect not tab.is_visible("Start over with a fresh sheet?") and tab.is_focused("Start over")
  expect departure_of(tab, "Egret") == "Thu 20:00"
  tab.reload()
  expect departure_of(tab, "Egret") == "Thu 20:00"

  agree_to_start_over(tab)
  expect departure_of(tab, "Egret") == "Thu 22:00"
  tab.click("Undo")
  expect departure_of(tab, "Egret") == "Thu 20:00" and tab.is_disabled("Undo")
}
