// A button that's partly hidden, or that spills out of its place, takes taps where none is
// expected.
import test_tabs { BoundingBox, css, open_tab }
import ./bookings { Booking }
import ./helpers { open_touch_screen }
import ./plan { first_draft }
import ./samples { crowded_plan, saved_plan, show_plan }

with test_tabs

// Whatever has a button in it, but for the tables' own boxes, which scroll.
const holders = "main :has(button):not(:has(table))"

test "every button on the sheet is whole and in its place, at any width, by touch or by mouse" {
  set_time_limit(120s)
  var wordy = first_draft()
  wordy.rebook(0, Booking { ..wordy.booking(0), name: "小麦".repeat(10) })

  tab = if each(true, false) { open_touch_screen() } else { open_tab("/") }
  for plan in [first_draft(), crowded_plan(9000), wordy] {
    show_plan(tab, plan)
    for width in [320, 360, 390, 600, 900, 1250, 1400, 2000] {
      tab.resize(width, 800)
      expect not tab.overflows_horizontally(css(holders))

      // No row's buttons have to be scrolled to.
      table = tab.bounding_box(css(".bookings .ruled"))
      expect tab.bounding_boxes(css(".bookings td button")).all(it => end_of(it) <= end_of(table))
    }
  }
}

fn end_of(box: BoundingBox) -> F64 { box.x + box.width }
