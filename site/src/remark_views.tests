import test_tabs { css, open_tab }

with test_tabs

test "the remarks are numbered, and each number is on the chart where it happens" {
  tab = open_tab("/")
  expect tab.texts(css(".remarks b"))
    == ["Left ashore", "Aground", "Aground", "Late", "Aground", "Berth busy"]
  expect tab.texts(css(".remarks li"))[1]
    == "2 Aground Egret reaches Crow Crossing Fri 03:12, needs 9.5 ft and finds 9.3 ft."
  expect tab.texts(css(".mark")) == ["1", "2", "3", "4", "5", "6"]

  // Friday 03:12 is at x = 638, and mile 150 is at y = 200.
  expect tab.texts(css(`.mark circle[cx="623.0"][cy="204.0"] + text`)) == ["2"]
}

test "choosing a remark selects its tow" {
  tab = open_tab("/")
  tab.click(css(".remarks li:nth-child(4) button"))
  expect tab.texts(css(".tow.selected")) == ["Dutchman"]
}

test "two numbers for the same place and time stand side by side" {
  late = Remark { boat: :egret, place: :port_ansel, time: 2 * week, trouble: :late }
  expect spots([late, late]).map(spot => spot.x) == [991.0, 975.0]
}
