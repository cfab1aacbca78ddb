import test_tabs { BrowserTab, css, open_tab }
import ./helpers { departure_of, move_tow, save_booking }

with test_tabs

fn open_desk() -> BrowserTab {
  tab = open_tab("/")
  tab.resize(1400, 1000)
  tab
}

// These are the chart's own units, in which an hour is 5 wide.
fn drag_from(tab: BrowserTab, x: F64, y: F64, hours: F64, is_by_finger: Bool) {
  if is_by_finger {
    tab.finger_down(css("#chart"), x, y)
    tab.finger_move(css("#chart"), x + hours * 5.0, y)
    tab.finger_up()
  } else {
    tab.point_at(css("#chart"), x, y)
    tab.pointer_down()
    tab.point_at(css("#chart"), x + hours * 5.0, y)
    tab.pointer_up()
  }
}

fn selected(tab: BrowserTab) -> List<Text> { tab.texts(css(".tow.selected")) }

test "the selected tow's line is hers, though Fair Dealer's runs beside it" {
  tab = open_desk()

  // These are mile 62, and her red dot at Deacon Flats.
  (x, y) = each((740.8, 340.8), (785.2, 395.2))
  drag_from(tab, x, y, -24.0, each(false, true))
  expect departure_of(tab, "Egret") == "Wed 22:00" and selected(tab) == ["Egret"]
  expect departure_of(tab, "Fair Dealer") == "Fri 18:00"
}

test "Fair Dealer's own line is hers, beside the selected tow's" {
  tab = open_desk()
  drag_from(tab, 748.7, 340.8, 6.0, each(false, true))
  expect departure_of(tab, "Fair Dealer") == "Sat 00:00" and selected(tab) == ["Fair Dealer"]
  expect departure_of(tab, "Egret") == "Thu 22:00"
}

test "of two dots in one place, it's the selected tow's that's dragged, and the keys go on with her" {
  tab = open_desk()
  move_tow(tab, "Ada Mae", "Tuesday", "14:00")
  drag_from(tab, 332.0, 56.0, 6.0, each(false, true))
  expect departure_of(tab, "Ada Mae") == "Tue 20:00"
  tab.press("right")
  expect departure_of(tab, "Ada Mae") == "Tue 20:30"
  expect departure_of(tab, "Big Otter") == "Tue 14:00"
}

test "a name takes its own tow, even where the selected tow's line runs through it" {
  tab = open_desk()

  // Dutchman then passes through Egret's name, on her way up to Harlan.
  tab.click("Change the booking Barley")
  save_booking(tab, [("To", "Harlan Elevator")])
  move_tow(tab, "Dutchman", "Wednesday", "01:00")
  drag_from(tab, 643.7, 150.0, 6.0, each(false, true))
  expect departure_of(tab, "Egret") == "Fri 04:00" and departure_of(tab, "Dutchman") == "Wed 01:00"
}
