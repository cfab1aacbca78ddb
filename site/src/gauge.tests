import test_tabs { css, open_tab }
import ./helpers { enter, remarks_shown }
import ./pointing { fridays_reading, let_go, move_to, press_on }

with test_tabs

test "the drawing and the fields show the same readings" {
  tab = open_tab("/")
  expect tab.attribute(css("#gauge polyline"), "points")
    == "142,28 262,34 382,42 502,49 622,52 742,62 862,69 982,74"
  expect (tab.value("Gauge on Mon"), tab.value("Gauge on next Mon")) == ("6.2", "1.6")
}

test "typing more water floats a tow over two of its shoals" {
  tab = open_tab("/")
  enter(tab, "Gauge on Fri", "4.8")
  expect tab.texts(css(".sounding")) == ["+0.6 ft", "0.0 ft", "−0.4 ft"]
  expect tab.count(css(".sounding.lacking")) == 1
}

test "a reading that's off the gauge is turned down" {
  tab = open_tab("/")
  enter(tab, "Gauge on Fri", each("8.1", "-0.1", ""))
  expect tab.is_visible("Enter feet from 0 to 8 in tenths.")
  expect tab.value("Gauge on Fri") == "3.8" and tab.is_disabled("Undo")
}

test "a dragged reading stops at the top of the gauge, and is one step" {
  tab = open_tab("/")
  press_on(tab, fridays_reading)
  move_to(tab, fridays_reading.moved(right: -22.0, down: -20.0))
  expect tab.value("Gauge on Fri") == "5.8"
  move_to(tab, fridays_reading.moved(right: -22.0, down: -112.0))
  let_go(tab)
  expect tab.value("Gauge on Fri") == "8.0"
  tab.click("Undo")
  expect tab.value("Gauge on Fri") == "3.8"
}

test "Escape takes back a reading that's being dragged, wherever the mouse goes next" {
  tab = open_tab("/")
  press_on(tab, fridays_reading)
  move_to(tab, fridays_reading.moved(down: -10.0))
  expect tab.value("Gauge on Fri") == "4.8" and remarks_shown(tab).size == 4
  tab.press("escape")
  move_to(tab, fridays_reading.moved(down: -20.0))
  let_go(tab)
  expect tab.value("Gauge on Fri") == "3.8" and remarks_shown(tab).size == 6
  expect tab.is_disabled("Undo")
}

test "late rain opens a window between two patches" {
  tab = open_tab("/")
  tab.click("Late rain")
  expect tab.count(css(".hogback rect")) == 2
  expect tab.attribute("Late rain", "aria-pressed") == "true"
}
