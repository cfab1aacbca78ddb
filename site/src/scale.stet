// Where times and river miles fall on the drawings, which all share one time axis.
import ./river { Place }
import ./units { week }
import ./voyage { Call }

pub const width = 1000.0
pub const left = 142.0
pub const top = 56.0

const minutes_per_unit = 12.0
const units_per_mile = 1.6

pub const right = x_of(week)
pub const bottom = y_of(:port_ansel)

pub fn x_of(time: Int) -> F64 { left + F64(time) / minutes_per_unit }

pub fn minutes_across(distance: F64) -> Int {
  (distance * minutes_per_unit).to_int_clamped(-week, week)
}

pub fn y_of(place: Place) -> F64 { top + F64(river.length - place.mile) * units_per_mile }

// The corners of a tow's line, which is level wherever the tow is stopped.
pub fn track(calls: [Call]) -> Text {
  var points = List<Text>()
  for call in calls {
    points.push(point(call.arrives, call.place))
    if call.is_stop() { points.push(point(call.leaves, call.place)) }
  }

  points.join(" ")
}

fn point(time: Int, place: Place) -> Text { "{x_of(time).to_fixed(1)},{y_of(place).to_fixed(1)}" }
