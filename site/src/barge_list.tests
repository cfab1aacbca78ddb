import test_tabs { css, open_tab }
import ./helpers { departure_of, enter, select_tow, tally }
import ./pointing { Spot, ada_maes_dot, drag, let_go, press_on }

with test_tabs

test "adding tons deepens the barge, grows the patches and empties the pile" {
  tab = open_tab("/")
  select_tow(tab, "Big Otter")
  expect tab.texts(css(".hogback text")) == ["closes Fri 16:25"]
  enter(tab, "Tons in barge 2", "1580")
  expect tab.texts(css(".draft"))[..3] == ["8.5 ft", "9.5 ft", "8.5 ft"]
  expect tab.texts(css(".draft.trouble")) == ["9.5 ft"]
  expect tab.texts(css(".hogback text")) == ["closes Wed 17:26"]
  expect tab.texts(css(".pile")) == ["300 t of wheat ashore"]
  expect tally(tab) == ["40,100 t", "300 t", "40,400 t"]
}

test "a load that can't be had stops short, and says why" {
  tab = open_tab("/")
  select_tow(tab, "Big Otter")
  enter(tab, "Tons in barge 7", "5000")
  expect tab.is_visible("Barge 7 stops at 1,036 t: it’s full.")
  enter(tab, "Tons in barge 1", "1800")
  expect tab.is_visible("Barge 1 stops at 1,744 t: no more wheat is ashore.")
  expect tab.value("Tons in barge 1") == "1744"
  expect tally(tab) == ["40,400 t", "0 t", "40,400 t"]
}

test "a load that makes no sense changes nothing" {
  tab = open_tab("/")
  enter(tab, "Tons in barge 1", each("", "lots", "-5", "99999999999999999999"))
  select_tow(tab, "Ada Mae")
  expect tab.is_disabled("Undo") and tab.value("Tons in barge 1") == "1540"
}

test "a load that's typed and left goes to the tow that it was typed for" {
  tab = open_tab("/")
  tab.type("Tons in barge 1", "1000")
  grip = css(".ink-ada_mae .grip")
  is_by_finger = each(false, true)
  if is_by_finger { tab.tap(grip) } else { tab.click(grip) }
  expect tab.value("Tons in barge 1") == "1540"
  select_tow(tab, "Egret")
  expect tab.value("Tons in barge 1") == "1000"
}

test "Ctrl+Z takes back a load that has just been entered" {
  tab = open_tab("/")
  enter(tab, "Tons in barge 1", "1000")
  tab.press("ctrl+z")
  expect tally(tab) == ["39,900 t", "500 t", "40,400 t"]
  expect tab.value("Tons in barge 1") == "1480"
}

test "a slider that's dragged past the end of the pile is one step" {
  tab = open_tab("/")
  select_tow(tab, "Ada Mae")
  slider = tab.bounding_box("Load barge 1")
  left_end = Spot { within: "Load barge 1", x: 0.0, y: slider.height / 2.0 }
  drag(tab, left_end.moved(right: slider.width * 0.3), [left_end.moved(right: slider.width)])
  expect tab.value("Load barge 1") == "2040"
  tab.click("Undo")
  expect tab.value("Load barge 1") == "1540" and tab.is_disabled("Undo")
}

test "a seventh barge splits the lockage, and delays whoever is behind" {
  tab = open_tab("/")
  tab.click("Add a box barge")
  expect tab.has_text(css(".lockage"), "in one piece")
  tab.click("Add a box barge")
  expect tab.has_text(css(".lockage"), "in two parts")
  expect tab.texts(css(".spare")) == ["5 spare", "3 spare", "0 spare"]
  expect tab.is_disabled("Add a box barge")

  // Leaving two hours sooner, Egret waits 12 minutes at Lock 2, and holds Lock 1 until 06:12 on
  // Saturday. Fair Dealer gets there at 02:48.
  tab.type("Time of departure", "20:00")
  expect tab.count(css(`.ink-fair_dealer.wait[x="756"][width="17"]`)) == 1
}

test "a dropped barge's cargo goes back ashore" {
  tab = open_tab("/")
  for _ in 0..4 { tab.click("Drop barge 1") }
  expect tally(tab) == ["33,980 t", "6,420 t", "40,400 t"]
  expect tab.is_disabled("Drop barge 1")
}

test "Undo while a slider is held takes back only the slider" {
  tab = open_tab("/")
  tab.click("Add a rake barge")
  press_on(tab, Spot { within: "Load barge 1", x: 20.0, y: 8.0 })
  expect tab.value("Tons in barge 1") != "1480"
  tab.press("ctrl+z")
  let_go(tab)
  expect tab.value("Tons in barge 1") == "1480" and tab.count(css(".draft")) == 6
}

test "a slider's keys are kept too, and leaving it doesn't spoil a drag on the chart" {
  tab = open_tab("/")
  select_tow(tab, "Ada Mae")
  tab.press_in("Load barge 1", "end")
  expect tab.value("Tons in barge 1") == "2040" and tab.is_enabled("Undo")
  drag(tab, ada_maes_dot, [ada_maes_dot.hours_later(6.0)])
  expect departure_of(tab, "Ada Mae") == "Mon 16:00"
}
