import test_tabs { css, open_tab }
import ./helpers { departure_of, select_tow }

with test_tabs

test "the panel has the selected tow's figures" {
  tab = open_tab("/")
  expect tab.texts(css(".figures dd")) == ["7,400 t", "9.5 ft", "3 h 2 min", "Sat 21:04"]
  select_tow(tab, "Big Otter")
  expect tab.texts(css(".figures dd")) == ["8,220 t", "9.0 ft", "30 min", "Fri 15:10"]
}

test "an earlier departure mends a late delivery" {
  tab = open_tab("/")
  select_tow(tab, "Dutchman")
  expect tab.texts(css(".figures .trouble")) == ["Fri 22:04"]
  tab.type("Time of departure", "06:00")
  expect departure_of(tab, "Dutchman") == "Wed 06:00"
  expect tab.count(css(".figures .trouble")) == 0

  // She isn't ready until noon on Tuesday.
  tab.type("Day of departure", "Tuesday")
  expect departure_of(tab, "Dutchman") == "Tue 12:00"
}
