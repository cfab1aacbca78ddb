// A button that's partly hidden, or that spills out of its place, takes taps where none is
// expected.
import test_tabs { BoundingBox, css, open_tab }
import ./bookings { Booking }
import ./first_draft { first_draft }
import ./helpers { open_touch_screen, scroll_to }
import ./pointing { Spot, tap_on }
import ./samples { crowded_plan, saved_plan, show_plan }

with test_tabs

// Whatever has a button in it, but for the tables' own boxes, which scroll.
const holders = "main :has(button):not(:has(table))"

test "every button on the sheet is whole and in its place, at any width, by touch or by mouse" {
  set_time_limit(120s)
  var wordy = first_draft()
  wordy.rebook(0, Booking { ..wordy.booking(0), name: "小麦".repeat(10) })

  tab = if each(true, false) { open_touch_screen() } else { open_tab("/") }
  for plan in [first_draft(), crowded_plan(9000), wordy] {
    show_plan(tab, plan)
    for width in [320, 360, 390, 600, 900, 1250, 1400, 2000] {
      tab.resize(width, 800)
      expect not tab.overflows_horizontally(css(holders))

      // No row's buttons have to be scrolled to.
      table = tab.bounding_box(css(".bookings .ruled"))
      expect tab.bounding_boxes(css(".bookings td button")).all(it => end_of(it) <= end_of(table))
    }
  }
}

fn end_of(box: BoundingBox) -> F64 { box.x + box.width }

test "a tap on the paper around a button changes nothing, and one just inside it does" {
  set_time_limit(120s)
  tab = open_touch_screen()
  (part, button) = each(
    ("#bookings", "Cancel the booking Wheat"),
    (`[aria-label="Barges"]`, "Drop barge 1"),
    (`[aria-label="Barges"]`, "Add a rake barge"),
    ("aside", "Remove the trip Egret"),
    ("aside", "Add trip"),
  )
  scroll_to(tab, button)
  (box, buttons) = (tab.bounding_box(button), tab.bounding_boxes(css("button, select")))
  paper = tab.bounding_box(css(part))
  (middle_x, middle_y) = (box.x + box.width / 2.0, box.y + box.height / 2.0)
  for miss in [2.0, 4.0, 7.0] {
    for (x, y) in [
      (box.x - miss, middle_y),
      (end_of(box) + miss, middle_y),
      (middle_x, box.y - miss),
      (middle_x, box.y + box.height + miss),
    ] {
      // The browser rounds a point to whole pixels, so one that's this close to a control is on it.
      spot = BoundingBox { x: x - 1.5, y: y - 1.5, width: 3.0, height: 3.0 }
      if buttons.any(it => it.overlaps(spot)) or not spot.overlaps(paper) { continue }
      tap_on(tab, Spot { within: css(part), x: x - paper.x, y: y - paper.y })
      expect saved_plan(tab) is none
    }
  }

  tap_on(tab, Spot { within: button, x: 2.0, y: box.height / 2.0 })
  expect saved_plan(tab) is not none
}
