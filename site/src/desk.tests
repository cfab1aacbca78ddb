import json
import test_tabs { BrowserTab, css, open_blank_tab, open_tab }
import ./helpers { agree_to_start_over, departure_of, remarks_shown, selected_on_chart }
import ./pointing { ada_maes_dot, drag, egrets_dot, let_go, move_to, on_chart, press_on }
import ./samples { cleared_plan }

with test_tabs

const otter_waits = "Big Otter waits 2 h 40 min at Harlan Elevator from Tue 09:20, behind Ada Mae."

// Drags Ada Mae from Monday 10:00 to Tuesday noon, and doesn't let go.
fn drag_ada(tab: BrowserTab) {
  press_on(tab, ada_maes_dot)
  move_to(tab, ada_maes_dot.moved(right: 58.0, down: 34.0))
  move_to(tab, ada_maes_dot.hours_later(26.0).moved(down: 14.0))
}

// This would move her on to Wednesday, if she were still held.
const further_right = on_chart(400.0, 70.0)

test "a drag shows its effects at once, and one Undo restores the tow that it delayed" {
  tab = open_tab("/")
  otter_before = tab.attribute(css(".ink-big_otter .track"), "points")
  drag_ada(tab)
  expect remarks_shown(tab).has(otter_waits)
  let_go(tab)
  move_to(tab, on_chart(500.0, 70.0))
  expect departure_of(tab, "Ada Mae") == "Tue 12:00"
  expect tab.attribute(css(".ink-big_otter .track"), "points") != otter_before

  tab.click("Undo")
  expect departure_of(tab, "Ada Mae") == "Mon 10:00" and tab.is_disabled("Undo")
  expect tab.attribute(css(".ink-big_otter .track"), "points") == otter_before
  tab.press("ctrl+shift+z")
  expect remarks_shown(tab).has(otter_waits) and tab.is_disabled("Redo")
}

test "Escape or Undo in the middle of a drag takes back only the drag" {
  tab = open_tab("/")
  tab.press_in("Departure of Egret", "left")
  drag_ada(tab)
  tab.press(each("escape", "ctrl+z"))
  move_to(tab, further_right)
  let_go(tab)
  expect departure_of(tab, "Ada Mae") == "Mon 10:00"
  expect departure_of(tab, "Egret") == "Thu 21:30"
}

test "a drag stops at the end of the week, and at the boat's ready time" {
  tab = open_tab("/")
  drag(tab, egrets_dot, [egrets_dot.hours_later(76.0)])
  expect departure_of(tab, "Egret") == "Sun 23:30"

  tab.click("Undo")
  drag(tab, egrets_dot, [egrets_dot.hours_later(-80.0)])
  expect departure_of(tab, "Egret") == "Wed 18:00"
  expect tab.texts(css(".sounding")) == ["+0.3 ft", "−0.2 ft", "0.0 ft"]
}

test "another tab's change takes back a drag, and the mouse no longer holds the tow" {
  (first, second) = (open_tab("/"), open_tab("/"))
  press_on(first, egrets_dot)
  move_to(first, egrets_dot.hours_later(-12.0))
  expect departure_of(first, "Egret") == "Thu 10:00"
  second.press_in("Departure of Dutchman", "left")
  move_to(first, egrets_dot.hours_later(-18.0))
  let_go(first)
  expect departure_of(first, "Egret") == "Thu 22:00"
  expect departure_of(first, "Dutchman") == "Wed 17:30" and first.is_disabled("Undo")
}

test "an arrow key in the middle of a drag takes its place, and the mouse no longer holds the tow" {
  tab = open_tab("/")
  drag_ada(tab)
  tab.press("right")
  move_to(tab, further_right)
  let_go(tab)
  expect departure_of(tab, "Ada Mae") == "Mon 10:30"
  tab.click("Undo")
  expect departure_of(tab, "Ada Mae") == "Mon 10:00" and tab.is_disabled("Undo")
}

test "a shaky click selects a tow without moving it" {
  tab = open_tab("/")
  drag(tab, ada_maes_dot, [ada_maes_dot.moved(right: 1.6)])
  expect selected_on_chart(tab) == ["Ada Mae"] and tab.is_disabled("Undo")
}

test "the arrow keys move a departure, but not to before the boat is ready" {
  tab = open_tab("/")
  tab.press_in("Departure of Ada Mae", "shift+right")
  expect departure_of(tab, "Ada Mae") == "Mon 16:00"
  for _ in 0..3 { tab.press("shift+left") }
  expect departure_of(tab, "Ada Mae") == "Mon 06:00"
}

test "an arrow that's part of a browser's shortcut doesn't move a departure" {
  tab = open_tab("/")
  for modifier in ["alt", "meta", "ctrl"] {
    for arrow in ["right", "left"] {
      tab.press_in("Departure of Egret", "{modifier}+{arrow}")
      expect departure_of(tab, "Egret") == "Thu 22:00"
    }
  }
}

test "a reload keeps what was changed, undone and redone, but not an unfinished drag" {
  tab = open_tab("/")
  for _ in 0..3 { tab.press_in("Departure of Egret", "left") }
  tab.click("Undo")
  if each(false, true) {
    tab.click("Undo")
    tab.click("Redo")
  }

  drag_ada(tab)
  tab.reload()
  expect departure_of(tab, "Egret") == "Thu 21:00"
  expect departure_of(tab, "Ada Mae") == "Mon 10:00"
}

test "two tabs share one plan, and neither can undo the other's work" {
  (first, second) = (open_tab("/"), open_tab("/"))
  first.press_in("Departure of Egret", "left")
  second.press_in("Departure of Dutchman", "left")
  for tab in [first, second] {
    expect departure_of(tab, "Egret") == "Thu 21:30"
    expect departure_of(tab, "Dutchman") == "Wed 17:30"
  }

  expect first.is_disabled("Undo") and second.is_enabled("Undo")
}

test "a tab that slept through another's work doesn't erase it" {
  tab = open_tab("/")
  tab.hide()
  tab.store(:unsent, "plan", json.encode(cleared_plan()), is_heard: false)
  tab.show()
  tab.press_in("Departure of Cora Lee", "left")
  tab.reload()
  expect departure_of(tab, "Egret") == "Thu 12:00"
  expect departure_of(tab, "Cora Lee") == "Mon 15:30"
}

test "coming back to a tab keeps its plan and its Undo, even if they couldn't be saved" {
  tab = open_tab("/")
  tab.press_in("Departure of Egret", "left")
  is_full = each(false, true)
  tab.set_storage_full(is_full)
  tab.press("left")
  expect tab.has_text(css("body"), "couldn't be saved") == is_full
  tab.hide()
  tab.show()
  expect departure_of(tab, "Egret") == "Thu 21:00" and tab.is_enabled("Undo")
}

test "a saved plan that can't be read gives a fresh sheet, and says so" {
  tab = open_tab("/")
  tab.store(each(:unsent, :local), "plan", `{"tows": []}`, is_heard: false)
  tab.reload()
  expect tab.is_visible("The saved plan couldn’t be read, so this is a fresh sheet.")
  expect remarks_shown(tab).size == 6
}

test "starting over can be undone" {
  tab = open_tab("/")
  tab.press_in("Departure of Egret", "left")
  agree_to_start_over(tab)
  expect departure_of(tab, "Egret") == "Thu 22:00"
  tab.click("Undo")
  expect departure_of(tab, "Egret") == "Thu 21:30"
}

// A test can't kill the browser, but :unsent is the one area that outlasts that.
test "a change is saved where a crash can't take it" {
  tab = open_tab("/")
  tab.press_in("Departure of Egret", "left")
  expect tab.stored_keys(:unsent) == ["plan"]
}

test "a plan that an earlier version saved is used until it's changed" {
  tab = open_blank_tab()
  tab.store(:local, "plan", json.encode(cleared_plan()))
  tab.visit("/")
  expect departure_of(tab, "Egret") == "Thu 12:00"
  agree_to_start_over(tab)
  tab.reload()
  expect departure_of(tab, "Egret") == "Thu 22:00"
}
