import random { Rng }
import test_tabs { BrowserTab, css }
import ./helpers { departure_of, open_touch_screen, scroll_to, select_tow, selected_on_chart }
import ./plan { Hold, Plan }
import ./samples { egret, fair_dealer, saved_plan }
import ./units { day_and_time, feet }

with test_tabs

// A point in an element, which is in a drawing's own units or else in pixels.
data Spot { within: Text, x: F64, y: F64 }

const egrets_dot = Spot { within: "#chart", x: 612.0, y: 161.6 }
const egret_at_crow_crossing = Spot { within: "#chart", x: 638.0, y: 200.0 }
const fair_dealers_dot = Spot { within: "#chart", x: 712.0, y: 276.8 }
const fair_dealers_name = Spot { within: "#chart", x: 750.0, y: 265.0 }
const empty_chart = Spot { within: "#chart", x: 760.0, y: 110.0 }
const fridays_reading = Spot { within: "#gauge", x: 622.0, y: 52.0 }

// On a phone, a unit of the drawings is this many pixels. An hour, or half a foot, is five units.
const unit = 0.768

fn land(tab: BrowserTab, spot: Spot, finger: Int = 1) {
  tab.finger_down(css(spot.within), spot.x, spot.y, finger: finger)
}

// Slides a finger until it's this many pixels from the spot.
fn slide(tab: BrowserTab, spot: Spot, right: F64, down: F64, finger: Int = 1) {
  tab.finger_move(css(spot.within), spot.x + right / unit, spot.y + down / unit, finger: finger)
}

fn swipe(tab: BrowserTab, spot: Spot, right: F64, down: F64) {
  land(tab, spot)
  slide(tab, spot, right, down)
  tab.finger_up()
}

fn is_untouched(tab: BrowserTab) -> Bool { tab.is_disabled("Undo") and saved_plan(tab) is none }

fn scrolled(tab: BrowserTab) -> F64 { -tab.bounding_box(css("main")).y }

test "a tap that slips only selects the tow" {
  tab = open_touch_screen()
  swipe(tab, fair_dealers_dot, 6.0, 0.0)
  expect selected_on_chart(tab) == ["Fair Dealer"]
  expect departure_of(tab, "Fair Dealer") == "Fri 18:00" and is_untouched(tab)
}

test "a tap that slips leaves a reading alone" {
  tab = open_touch_screen()
  swipe(tab, fridays_reading, 0.0, -3.0)
  expect tab.value("Gauge on Fri") == "3.8" and is_untouched(tab)
}

test "a swipe up from a tow's line scrolls the page, though it drifts" {
  tab = open_touch_screen()
  swipe(tab, egret_at_crow_crossing, 8.0, -115.0)
  expect departure_of(tab, "Egret") == "Thu 22:00" and is_untouched(tab)
  expect scrolled(tab) > 50.0
}

test "a pinch that starts on a tow's dot doesn't move her" {
  tab = open_touch_screen()
  land(tab, egrets_dot)
  land(tab, empty_chart, finger: 2)
  slide(tab, egrets_dot, -48.0, 0.0)
  slide(tab, empty_chart, 48.0, 0.0, finger: 2)
  tab.finger_up()
  tab.finger_up(finger: 2)
  expect departure_of(tab, "Egret") == "Thu 22:00" and is_untouched(tab)
}

test "one finger drags a dot, as one step" {
  tab = open_touch_screen()
  swipe(tab, egrets_dot, -60.0 * unit, 0.0)
  expect departure_of(tab, "Egret") == "Thu 10:00"
  tab.tap("Undo")
  expect departure_of(tab, "Egret") == "Thu 22:00" and tab.is_disabled("Undo")
}

test "a drag that has begun can come back to a single half hour, or a single tenth" {
  tab = open_touch_screen()
  for (spot, right, down) in [(egrets_dot, 2.5 * unit, 0.0), (fridays_reading, 0.0, -unit)] {
    land(tab, spot)
    slide(tab, spot, 30.0 * right, 30.0 * down)
    slide(tab, spot, right, down)
    tab.finger_up()
  }

  expect departure_of(tab, "Egret") == "Thu 22:30" and tab.value("Gauge on Fri") == "3.9"
}

type Motion = tap | sideways | upright
type Ending = lifts | is_interrupted | meets_another_finger

// Where a finger goes, in pixels from where it landed. One that has set off may then go anywhere.
fn path(motion: Motion, edit rng: Rng) -> List<(F64, F64)> {
  sign = if rng.chance(0.5) { 1.0 } else { -1.0 }
  drift = 64.0 * rng.float() - 32.0
  end = (unit * 2.5 * F64(rng.below(25) - 12), unit * F64(rng.below(25) - 12))
  match motion {
    :tap => [(5.5 * sign, drift / 6.0), (0.0, 7.5 * sign), (-7.5 * sign, 0.0)]
    :sideways => [(40.0 * sign, drift), end]
    :upright => [(drift, 40.0 * sign), end]
  }
}

// Takes the finger that's on `spot` off the screen.
fn end_touch(tab: BrowserTab, spot: Spot, ending: Ending, other: Spot) {
  match ending {
    :lifts => tab.finger_up()
    :is_interrupted => tab.cancel_touch()
    :meets_another_finger => {
      land(tab, other, finger: 2)
      slide(tab, other, 30.0, 0.0, finger: 2)
      tab.finger_up(finger: 2)
      slide(tab, spot, -30.0, 0.0)
      tab.finger_up()
    }
  }
}

// Makes two changes and takes one back, so that there's something to undo and something to redo.
fn start_history(tab: BrowserTab) -> Plan {
  for _ in 0..2 { tab.press_in("Departure of Ada Mae", "right") }
  tab.click("Undo")
  select_tow(tab, "Egret")
  saved_plan(tab) else panic("a change is saved")
}

// The page went from `before` to `after`, in one step or none. It's left at `before`.
fn expect_step(tab: BrowserTab, before: Plan, after: Plan) {
  expect saved_plan(tab) == after
  for trip in [egret, fair_dealer] {
    expect departure_of(tab, after.name_of(trip)) == day_and_time(after.tow(trip).departure)
  }

  expect "{tab.value("Gauge on Fri")} ft" == feet(after.forecast.readings[4])
  tons = "{after.tow(egret).barges[1].tons}"
  select_tow(tab, "Egret")
  expect tab.value("Tons in barge 2") == tons and tab.value("Load barge 2") == tons
  expect tab.is_enabled("Undo") and tab.is_enabled("Redo") == (after == before)
  if after != before { tab.click("Undo") }
  expect saved_plan(tab) == before
}

test "on the drawings, only a lone finger's finished drag changes the plan, and only what it holds" {
  set_time_limit(300s)
  tab = open_touch_screen()
  before = start_history(tab)
  var rng = random.new(1)
  (spot, trip) = each<(Spot, Int?)>(
    (egrets_dot, egret),
    (egret_at_crow_crossing, egret),
    (fair_dealers_name, fair_dealer),
    (fridays_reading, none),
    (empty_chart, none),
  )

  for motion in Motion.all {
    for ending in Ending.all {
      tab.scroll_by(css("html"), 0.0, -2000.0)
      stops = path(motion, edit rng)
      land(tab, spot)
      for (right, down) in stops { slide(tab, spot, right, down) }
      other = [fair_dealers_dot, Spot { within: ".tally", x: 20.0, y: 20.0 }][rng.below(2)]
      end_touch(tab, spot, ending, other)

      var after = copy before
      (right, down) = stops[stops.size - 1]
      if ending == :lifts and motion == :sideways and trip is some(held) {
        after.put_off(held, 12 * (right / unit).round().to_int_clamped(-99, 99))
      } else if ending == :lifts and motion != :tap and spot == fridays_reading {
        after.set_reading(4, 38 - (down / unit).round().to_int_clamped(-12, 12))
      }

      expect_step(tab, before, after)
    }
  }
}

test "on a slider, only a lone finger's tap or sideways drag sets the load" {
  set_time_limit(300s)
  tab = open_touch_screen()
  before = start_history(tab)
  slider = `[aria-label="Load barge 2"]`
  box = tab.bounding_box(css(slider))
  (x, y) = (box.width / 2.0, box.height / 2.0)
  for motion in Motion.all {
    for ending in Ending.all {
      scroll_to(tab, css(slider))
      tab.finger_down(css(slider), x, y)
      expect tab.value("Tons in barge 2") == "1480"
      stops = match motion {
        :tap => [(3.0, 2.0), (0.0, 0.0)]
        :sideways => [(-30.0, 10.0), (-x, 0.0)]
        :upright => [(-20.0, -40.0), (-x, -40.0)]
      }

      for (right, down) in stops { tab.finger_move(css(slider), x + right, y + down) }
      other = Spot { within: `[aria-label="Load barge 4"]`, x: 20.0, y }
      end_touch(tab, Spot { within: slider, x, y }, ending, other)

      var after = copy before
      if ending == :lifts and motion != :upright {
        after.load(Hold { trip: egret, position: 1 }, if motion == :tap { 940 } else { 0 })
      }

      expect_step(tab, before, after)
    }
  }
}

test "a tap on the paper above a slider changes nothing, and its keys work after any touch" {
  tab = open_touch_screen()
  scroll_to(tab, "Load barge 2")
  row = `[aria-label="Barges"] li:nth-child(2)`
  (slider, box) = (tab.bounding_box("Load barge 2"), tab.bounding_box(css(row)))
  tab.finger_down(css(row), slider.x + 20.0 - box.x, slider.y - 3.0 - box.y)
  if each(false, true) { tab.cancel_touch() } else { tab.finger_up() }
  expect is_untouched(tab)
  tab.press_in("Load barge 2", "left")
  expect tab.value("Tons in barge 2") == "1479" and tab.is_enabled("Undo")
}

test "a finger that rests on one slider doesn't stop the keys from moving another" {
  tab = open_touch_screen()
  scroll_to(tab, "Load barge 2")
  tab.finger_down("Load barge 2", 20.0, 8.0)
  tab.press_in("Load barge 4", "left")
  tab.finger_up()
  expect tab.value("Tons in barge 4") == "1479" and tab.value("Tons in barge 2") == "1480"
}
