import test_tabs { BrowserTab, css }
import ./helpers { departure_of, open_touch_screen }
import ./samples { saved_plan }

with test_tabs

// A point on a drawing, in its own units.
data Spot { drawing: Text, x: F64, y: F64 }

const egrets_dot = Spot { drawing: "#chart", x: 612.0, y: 161.6 }
const egret_at_crow_crossing = Spot { drawing: "#chart", x: 638.0, y: 200.0 }
const fair_dealers_dot = Spot { drawing: "#chart", x: 712.0, y: 276.8 }
const empty_chart = Spot { drawing: "#chart", x: 760.0, y: 110.0 }
const fridays_reading = Spot { drawing: "#gauge", x: 622.0, y: 52.0 }

// On a phone, a unit of the drawings is this many pixels. An hour, or half a foot, is five units.
const unit = 0.768

fn land(tab: BrowserTab, spot: Spot, finger: Int = 1) {
  tab.finger_down(css(spot.drawing), spot.x, spot.y, finger: finger)
}

// Slides a finger until it's this many pixels from the spot.
fn slide(tab: BrowserTab, spot: Spot, right: F64, down: F64, finger: Int = 1) {
  tab.finger_move(css(spot.drawing), spot.x + right / unit, spot.y + down / unit, finger: finger)
}

fn swipe(tab: BrowserTab, spot: Spot, right: F64, down: F64) {
  land(tab, spot)
  slide(tab, spot, right, down)
  tab.finger_up()
}

fn is_untouched(tab: BrowserTab) -> Bool { tab.is_disabled("Undo") and saved_plan(tab) is none }

fn scrolled(tab: BrowserTab) -> F64 { -tab.bounding_box(css("main")).y }

test "a tap that slips only selects the tow" {
  tab = open_touch_screen()
  swipe(tab, fair_dealers_dot, 6.0, 0.0)
  expect tab.texts(css(".tow.selected")) == ["Fair Dealer"]
  expect departure_of(tab, "Fair Dealer") == "Fri 18:00" and is_untouched(tab)
}

test "a tap that slips leaves a reading alone" {
  tab = open_touch_screen()
  swipe(tab, fridays_reading, 0.0, -3.0)
  expect tab.value("Gauge on Fri") == "3.8" and is_untouched(tab)
}

test "a swipe up from a tow's line scrolls the page, though it drifts" {
  tab = open_touch_screen()
  swipe(tab, egret_at_crow_crossing, 8.0, -115.0)
  expect departure_of(tab, "Egret") == "Thu 22:00" and is_untouched(tab)
  expect scrolled(tab) > 50.0
}

test "a pinch that starts on a tow's dot doesn't move her" {
  tab = open_touch_screen()
  land(tab, egrets_dot)
  land(tab, empty_chart, finger: 2)
  slide(tab, egrets_dot, -48.0, 0.0)
  slide(tab, empty_chart, 48.0, 0.0, finger: 2)
  tab.finger_up()
  tab.finger_up(finger: 2)
  expect departure_of(tab, "Egret") == "Thu 22:00" and is_untouched(tab)
}

test "one finger drags a dot, as one step" {
  tab = open_touch_screen()
  swipe(tab, egrets_dot, -60.0 * unit, 0.0)
  expect departure_of(tab, "Egret") == "Thu 10:00"
  tab.tap("Undo")
  expect departure_of(tab, "Egret") == "Thu 22:00" and tab.is_disabled("Undo")
}

test "a drag that has begun can come back to a single half hour, or a single tenth" {
  tab = open_touch_screen()
  for (spot, right, down) in [(egrets_dot, 2.5 * unit, 0.0), (fridays_reading, 0.0, -unit)] {
    land(tab, spot)
    slide(tab, spot, 30.0 * right, 30.0 * down)
    slide(tab, spot, right, down)
    tab.finger_up()
  }

  expect departure_of(tab, "Egret") == "Thu 22:30" and tab.value("Gauge on Fri") == "3.9"
}
