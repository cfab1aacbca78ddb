// How the page's tests press and drag, by mouse or by finger, and the points that they aim for.
import test_tabs { BrowserTab, css }

// A point in a target, which is in a drawing's own units or else in pixels.
pub data Spot { within: Text, x: F64, y: F64 }

// Monday 00:00 is at x = 142, an hour is 5 wide, mile 240 is at y = 56, and a mile is 1.6 high.
pub fn on_chart(x: F64, y: F64) -> Spot { Spot { within: css("#chart"), x, y } }

// The gauge has the same times. Its zero is at y = 90, and a tenth of a foot is 1 high.
pub fn on_gauge(x: F64, y: F64) -> Spot { Spot { within: css("#gauge"), x, y } }

// These are where things are on a fresh sheet.
pub const ada_maes_dot = on_chart(192.0, 56.0)
pub const egrets_dot = on_chart(612.0, 161.6)
pub const egret_at_crow_crossing = on_chart(638.0, 200.0)
pub const fair_dealers_dot = on_chart(712.0, 276.8)
pub const fair_dealers_name = on_chart(750.0, 265.0)
pub const empty_chart = on_chart(760.0, 110.0)
pub const fridays_reading = on_gauge(622.0, 52.0)

pub fn Spot.moved(self, right: F64 = 0.0, down: F64 = 0.0) -> Spot {
  Spot { ..self, x: @x + right, y: @y + down }
}

pub fn Spot.hours_later(self, hours: F64) -> Spot { @moved(right: 5.0 * hours) }

pub type Pointer = mouse | finger | second_finger

pub fn press_on(tab: BrowserTab, spot: Spot, by: Pointer = :mouse) {
  match by {
    :mouse => {
      move_to(tab, spot)
      tab.pointer_down()
    }
    :finger => tab.finger_down(spot.within, spot.x, spot.y)
    :second_finger => tab.finger_down(spot.within, spot.x, spot.y, finger: 2)
  }
}

pub fn move_to(tab: BrowserTab, spot: Spot, by: Pointer = :mouse) {
  match by {
    :mouse => tab.point_at(spot.within, spot.x, spot.y)
    :finger => tab.finger_move(spot.within, spot.x, spot.y)
    :second_finger => tab.finger_move(spot.within, spot.x, spot.y, finger: 2)
  }
}

pub fn let_go(tab: BrowserTab, by: Pointer = :mouse) {
  match by {
    :mouse => tab.pointer_up()
    :finger => tab.finger_up()
    :second_finger => tab.finger_up(finger: 2)
  }
}

// Presses on `from`, moves to each of the stops in turn, and lets go.
pub fn drag(tab: BrowserTab, from: Spot, stops: [Spot], by: Pointer = :mouse) {
  press_on(tab, from, by: by)
  for stop in stops { move_to(tab, stop, by: by) }
  let_go(tab, by: by)
}

pub fn tap_on(tab: BrowserTab, spot: Spot) { drag(tab, spot, [], by: :finger) }
