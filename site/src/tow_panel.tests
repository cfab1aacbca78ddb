import test_tabs { css, open_tab }
import ./helpers { departure_of, select_tow }
import ./plan { first_draft }
import ./samples { egret, show_plan }

with test_tabs

test "the panel has the selected tow's figures" {
  tab = open_tab("/")
  expect tab.texts(css(".figures dd")) == ["7,400 t", "9.5 ft", "3 h 2 min", "Sat 21:04"]
  select_tow(tab, "Big Otter")
  expect tab.texts(css(".figures dd")) == ["8,220 t", "9.0 ft", "30 min", "Fri 15:10"]
}

test "an earlier departure mends a late delivery" {
  tab = open_tab("/")
  select_tow(tab, "Dutchman")
  expect tab.texts(css(".figures .trouble")) == ["Fri 22:04"]
  tab.type("Time of departure", "06:00")
  expect departure_of(tab, "Dutchman") == "Wed 06:00"
  expect tab.count(css(".figures .trouble")) == 0

  // She isn't ready until noon on Tuesday.
  tab.type("Day of departure", "Tuesday")
  expect departure_of(tab, "Dutchman") == "Tue 12:00"
}

test "an idle boat has no line or hatching, and her barges can still be changed" {
  var plan = first_draft()
  plan.remove_trip(egret)
  tab = open_tab("/")
  show_plan(tab, plan)
  expect tab.has_text(css("aside"), "She has no trip, and keeps her barges.")
  expect tab.count(css(".track")) == 5 and tab.count(css(".closures, .tow.selected")) == 0
  tab.click("Drop barge 5")
  tab.click("Add a box barge")
  expect tab.texts(css(".hull")) == ["1 Rake", "2 Rake", "3 Rake", "4 Rake", "5 Box"]
  expect tab.texts(css(".spare")) == ["5 spare", "4 spare", "1 spare"]
}
