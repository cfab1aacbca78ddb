// What a finger does on the sheet: its taps, drags, scrolls and pinches.
import random { Rng }
import test_tabs { BoundingBox, BrowserTab, css }
import ./helpers {
  agree_to_start_over, departure_of, enter, open_touch_screen, scroll_to, select_tow,
  selected_on_chart, tally,
}
import ./plan { Hold, Plan }
import ./pointing {
  Spot, ada_maes_dot, drag, egret_at_crow_crossing, egrets_dot, empty_chart, fair_dealers_dot,
  fair_dealers_name, fridays_reading, let_go, move_to, on_chart, press_on, tap_on,
}
import ./samples { egret, fair_dealer, saved_plan }
import ./units { day_and_time, feet }

with test_tabs

// On a phone, a unit of the drawings is this many pixels. An hour, or half a foot, is five units.
const unit = 0.768

// The point that's this many of a phone's pixels from a spot on a drawing.
fn pixels_from(spot: Spot, right: F64, down: F64) -> Spot {
  spot.moved(right: right / unit, down: down / unit)
}

fn is_untouched(tab: BrowserTab) -> Bool { tab.is_disabled("Undo") and saved_plan(tab) is none }

fn scrolled(tab: BrowserTab) -> F64 { -tab.bounding_box(css("main")).y }

test "a tap that slips only selects the tow" {
  tab = open_touch_screen()
  drag(tab, fair_dealers_dot, [pixels_from(fair_dealers_dot, 6.0, 0.0)], by: :finger)
  expect selected_on_chart(tab) == ["Fair Dealer"]
  expect departure_of(tab, "Fair Dealer") == "Fri 18:00" and is_untouched(tab)
}

test "a tap that slips leaves a reading alone" {
  tab = open_touch_screen()
  drag(tab, fridays_reading, [pixels_from(fridays_reading, 0.0, -3.0)], by: :finger)
  expect tab.value("Gauge on Fri") == "3.8" and is_untouched(tab)
}

test "a swipe up from a tow's line scrolls the page, though it drifts" {
  tab = open_touch_screen()
  drag(tab, egret_at_crow_crossing, [pixels_from(egret_at_crow_crossing, 8.0, -115.0)], by: :finger)
  expect departure_of(tab, "Egret") == "Thu 22:00" and is_untouched(tab)
  expect scrolled(tab) > 50.0
}

test "a pinch that starts on a tow's dot doesn't move her" {
  tab = open_touch_screen()
  press_on(tab, egrets_dot, by: :finger)
  press_on(tab, empty_chart, by: :second_finger)
  move_to(tab, pixels_from(egrets_dot, -48.0, 0.0), by: :finger)
  move_to(tab, pixels_from(empty_chart, 48.0, 0.0), by: :second_finger)
  let_go(tab, by: :finger)
  let_go(tab, by: :second_finger)
  expect departure_of(tab, "Egret") == "Thu 22:00" and is_untouched(tab)
}

test "one finger drags a dot, as one step" {
  tab = open_touch_screen()
  drag(tab, egrets_dot, [egrets_dot.hours_later(-12.0)], by: :finger)
  expect departure_of(tab, "Egret") == "Thu 10:00"
  tab.tap("Undo")
  expect departure_of(tab, "Egret") == "Thu 22:00" and tab.is_disabled("Undo")
}

test "the sheet fits a phone, where a finger drags a tow, unless the touch is interrupted" {
  tab = open_touch_screen()
  expect not tab.overflows_horizontally(css("html"))

  // The sheet opens on Egret's Thursday, and Ada Mae leaves on Monday.
  tab.scroll_by(css("#scroller"), -1000.0, 0.0)
  press_on(tab, ada_maes_dot, by: :finger)
  move_to(tab, ada_maes_dot.hours_later(6.0).moved(down: -16.0), by: :finger)
  move_to(tab, ada_maes_dot.hours_later(12.0), by: :finger)
  expect departure_of(tab, "Ada Mae") == "Mon 22:00"
  is_interrupted = each(false, true)
  if is_interrupted { tab.cancel_touch() } else { let_go(tab, by: :finger) }
  expect departure_of(tab, "Ada Mae") == if is_interrupted { "Mon 10:00" } else { "Mon 22:00" }
}

test "a drag that has begun can come back to a single half hour, or a single tenth" {
  tab = open_touch_screen()
  for (spot, right, down) in [(egrets_dot, 2.5 * unit, 0.0), (fridays_reading, 0.0, -unit)] {
    press_on(tab, spot, by: :finger)
    move_to(tab, pixels_from(spot, 30.0 * right, 30.0 * down), by: :finger)
    move_to(tab, pixels_from(spot, right, down), by: :finger)
    let_go(tab, by: :finger)
  }

  expect departure_of(tab, "Egret") == "Thu 22:30" and tab.value("Gauge on Fri") == "3.9"
}

type Motion = tap | sideways | upright
type Ending = lifts | is_interrupted | meets_another_finger

// Where a finger goes, in pixels from where it landed. One that has set off may then go anywhere.
fn path(motion: Motion, edit rng: Rng) -> List<(F64, F64)> {
  sign = if rng.chance(0.5) { 1.0 } else { -1.0 }
  drift = 64.0 * rng.float() - 32.0
  end = (unit * 2.5 * F64(rng.below(25) - 12), unit * F64(rng.below(25) - 12))
  match motion {
    :tap => [(5.5 * sign, drift / 6.0), (0.0, 7.5 * sign), (-7.5 * sign, 0.0)]
    :sideways => [(40.0 * sign, drift), end]
    :upright => [(drift, 40.0 * sign), end]
  }
}

// Takes the finger that's on `spot` off the screen.
fn end_touch(tab: BrowserTab, spot: Spot, ending: Ending, other: Spot) {
  match ending {
    :lifts => let_go(tab, by: :finger)
    :is_interrupted => tab.cancel_touch()
    :meets_another_finger => {
      press_on(tab, other, by: :second_finger)
      move_to(tab, pixels_from(other, 30.0, 0.0), by: :second_finger)
      let_go(tab, by: :second_finger)
      move_to(tab, pixels_from(spot, -30.0, 0.0), by: :finger)
      let_go(tab, by: :finger)
    }
  }
}

// Makes two changes and takes one back, so that there's something to undo and something to redo.
fn start_history(tab: BrowserTab) -> Plan {
  for _ in 0..2 { tab.press_in("Departure of Ada Mae", "right") }
  tab.click("Undo")
  select_tow(tab, "Egret")
  saved_plan(tab) else panic("a change is saved")
}

// The page went from `before` to `after`, in one step or none. It's left at `before`.
fn expect_step(tab: BrowserTab, before: Plan, after: Plan) {
  expect saved_plan(tab) == after
  for trip in [egret, fair_dealer] {
    expect departure_of(tab, after.name_of(trip)) == day_and_time(after.tow(trip).departure)
  }

  expect "{tab.value("Gauge on Fri")} ft" == feet(after.forecast.readings[4])
  tons = "{after.tow(egret).barges[1].tons}"
  select_tow(tab, "Egret")
  expect tab.value("Tons in barge 2") == tons and tab.value("Load barge 2") == tons
  expect tab.is_enabled("Undo") and tab.is_enabled("Redo") == (after == before)
  if after != before { tab.click("Undo") }
  expect saved_plan(tab) == before
}

test "on the drawings, only a lone finger's finished drag changes the plan, and only what it holds" {
  set_time_limit(300s)
  tab = open_touch_screen()
  before = start_history(tab)
  var rng = random.new(1)
  (spot, trip) = each<(Spot, Int?)>(
    (egrets_dot, egret),
    (egret_at_crow_crossing, egret),
    (fair_dealers_name, fair_dealer),
    (fridays_reading, none),
    (empty_chart, none),
  )

  for motion in Motion.all {
    for ending in Ending.all {
      tab.scroll_by(css("html"), 0.0, -2000.0)
      stops = path(motion, edit rng)
      press_on(tab, spot, by: :finger)
      for (right, down) in stops { move_to(tab, pixels_from(spot, right, down), by: :finger) }
      other = [fair_dealers_dot, Spot { within: css(".tally"), x: 20.0, y: 20.0 }][rng.below(2)]
      end_touch(tab, spot, ending, other)

      var after = copy before
      (right, down) = stops[stops.size - 1]
      if ending == :lifts and motion == :sideways and trip is some(held) {
        after.put_off(held, 12 * (right / unit).round().to_int_clamped(-99, 99))
      } else if ending == :lifts and motion != :tap and spot == fridays_reading {
        after.set_reading(4, 38 - (down / unit).round().to_int_clamped(-12, 12))
      }

      expect_step(tab, before, after)
    }
  }
}

test "a swipe up from a slider scrolls the page, and leaves the load alone" {
  tab = open_touch_screen()
  (boat, along, tons) = each(("Egret", 0.5, "1480"), ("Big Otter", 0.9, "1380"))
  select_tow(tab, boat)
  scroll_to(tab, "Load barge 2")
  slider = tab.bounding_box("Load barge 2")
  start = Spot { within: "Load barge 2", x: along * slider.width, y: slider.height / 2.0 }
  drag(tab, start, [start.moved(down: -200.0)], by: :finger)
  expect tab.bounding_box("Load barge 2").y < slider.y - 100.0
  expect tab.value("Tons in barge 2") == tons and tab.value("Load barge 2") == tons
  expect tab.is_disabled("Undo")
  tab.reload()
  select_tow(tab, boat)
  expect tab.value("Tons in barge 2") == tons
}

test "on a slider, only a lone finger's tap or sideways drag sets the load" {
  set_time_limit(300s)
  tab = open_touch_screen()
  before = start_history(tab)
  box = tab.bounding_box("Load barge 2")
  middle = Spot { within: "Load barge 2", x: box.width / 2.0, y: box.height / 2.0 }
  for motion in Motion.all {
    for ending in Ending.all {
      scroll_to(tab, "Load barge 2")
      press_on(tab, middle, by: :finger)
      expect tab.value("Tons in barge 2") == "1480"
      stops = match motion {
        :tap => [(3.0, 2.0), (0.0, 0.0)]
        :sideways => [(-30.0, 10.0), (-middle.x, 0.0)]
        :upright => [(-20.0, -40.0), (-middle.x, -40.0)]
      }

      for (right, down) in stops {
        move_to(tab, middle.moved(right: right, down: down), by: :finger)
      }

      end_touch(tab, middle, ending, Spot { within: "Load barge 4", x: 20.0, y: middle.y })

      var after = copy before
      if ending == :lifts and motion != :upright {
        after.load(Hold { trip: egret, position: 1 }, if motion == :tap { 940 } else { 0 })
      }

      expect_step(tab, before, after)
    }
  }
}

test "a tap on the paper above a slider changes nothing, and its keys work after any touch" {
  tab = open_touch_screen()
  scroll_to(tab, "Load barge 2")
  row = `[aria-label="Barges"] li:nth-child(2)`
  (slider, box) = (tab.bounding_box("Load barge 2"), tab.bounding_box(css(row)))
  above = Spot { within: css(row), x: slider.x + 20.0 - box.x, y: slider.y - 3.0 - box.y }
  press_on(tab, above, by: :finger)
  if each(false, true) { tab.cancel_touch() } else { let_go(tab, by: :finger) }
  expect is_untouched(tab)
  tab.press_in("Load barge 2", "left")
  expect tab.value("Tons in barge 2") == "1479" and tab.is_enabled("Undo")
}

test "a finger that rests on one slider doesn't stop the keys from moving another" {
  tab = open_touch_screen()
  scroll_to(tab, "Load barge 2")
  press_on(tab, Spot { within: "Load barge 2", x: 20.0, y: 8.0 }, by: :finger)
  tab.press_in("Load barge 4", "left")
  let_go(tab, by: :finger)
  expect tab.value("Tons in barge 4") == "1479" and tab.value("Tons in barge 2") == "1480"
}

test "typing and then dragging with a finger is the same as if Enter came between" {
  set_time_limit(300s)
  tab = open_touch_screen(width: 1280)
  for (field, text) in [("Tons in barge 1", "1000"), ("Gauge on Tue", "1.0")] {
    for (from, right, down) in [
      (ada_maes_dot, 60.0, 0.0),
      (egrets_dot, -60.0, 0.0),
      (fridays_reading, 0.0, -30.0),
      (Spot { within: "Load barge 1", x: 80.0, y: 8.0 }, -55.0, 0.0),
    ] {
      to = from.moved(right: right, down: down)
      agree_to_start_over(tab)
      select_tow(tab, "Egret")
      enter(tab, field, text)
      entered = saved_plan(tab)
      drag(tab, from, [to], by: :finger)
      expected = saved_plan(tab)
      expect expected != entered

      agree_to_start_over(tab)
      select_tow(tab, "Egret")
      tab.type(field, text)
      drag(tab, from, [to], by: :finger)
      expect saved_plan(tab) == expected
    }
  }
}

test "a figure that a finger's drag enters is a step of its own, before the drag's" {
  tab = open_touch_screen(width: 1400)
  tab.type("Tons in barge 1", "1000")
  drag(tab, egrets_dot, [egrets_dot.hours_later(-12.0)], by: :finger)
  expect departure_of(tab, "Egret") == "Thu 10:00" and tab.value("Tons in barge 1") == "1000"
  tab.tap("Undo")
  expect departure_of(tab, "Egret") == "Thu 22:00" and tab.value("Tons in barge 1") == "1000"
  tab.tap("Undo")
  expect tab.value("Tons in barge 1") == "1480" and tab.is_disabled("Undo")
}

test "a swipe that scrolls the page leaves a half-typed figure unentered" {
  tab = open_touch_screen(width: 1400)
  tab.type("Tons in barge 1", "1")
  empty_sunday = on_chart(900.0, 300.0)
  start = each(egret_at_crow_crossing, empty_sunday)
  drag(tab, start, [start.moved(down: -100.0)], by: :finger)
  expect saved_plan(tab) is none and tab.is_focused("Tons in barge 1")
}

test "a tap on the paper around a button changes nothing, and one just inside it does" {
  set_time_limit(120s)
  tab = open_touch_screen()
  (part, button) = each(
    ("#bookings", "Cancel the booking Wheat"),
    (`[aria-label="Barges"]`, "Drop barge 1"),
    (`[aria-label="Barges"]`, "Add a rake barge"),
    ("aside", "Remove the trip Egret"),
    ("aside", "Add trip"),
  )
  scroll_to(tab, button)
  (box, buttons) = (tab.bounding_box(button), tab.bounding_boxes(css("button, select")))
  paper = tab.bounding_box(css(part))
  (middle_x, middle_y) = (box.x + box.width / 2.0, box.y + box.height / 2.0)
  for miss in [2.0, 4.0, 7.0] {
    for (x, y) in [
      (box.x - miss, middle_y),
      (box.x + box.width + miss, middle_y),
      (middle_x, box.y - miss),
      (middle_x, box.y + box.height + miss),
    ] {
      // The browser rounds a point to whole pixels, so one that's this close to a control is on it.
      spot = BoundingBox { x: x - 1.5, y: y - 1.5, width: 3.0, height: 3.0 }
      if buttons.any(it => it.overlaps(spot)) or not spot.overlaps(paper) { continue }
      tap_on(tab, Spot { within: css(part), x: x - paper.x, y: y - paper.y })
      expect saved_plan(tab) is none
    }
  }

  tap_on(tab, Spot { within: button, x: 2.0, y: box.height / 2.0 })
  expect saved_plan(tab) is not none
}

test "a tap 20 pixels right of the middle of a pencil doesn't cancel the booking" {
  tab = open_touch_screen()
  scroll_to(tab, "Change the booking Wheat")
  (pencil, table) =
    (tab.bounding_box("Change the booking Wheat"), tab.bounding_box(css("#bookings")))
  tap_on(tab, Spot {
    within: css("#bookings"),
    x: pencil.x + pencil.width / 2.0 + 20.0 - table.x,
    y: pencil.y + pencil.height / 2.0 - table.y,
  })

  expect tally(tab) == ["39,900 t", "500 t", "40,400 t"] and saved_plan(tab) is none
}
