// Where times and river miles fall on the drawings, which all share one time axis.
import ./river { Place }
import ./units { week }
import ./voyage { Call, Voyage }

pub const width = 1000.0
pub const left = 142.0
pub const top = 56.0

const minutes_per_unit = 12.0
const units_per_mile = 1.6

pub const right = x_of(week)

// The chart's frame, which leaves room for names and numbers beyond the first and last docks.
pub const frame_top = 30.0
pub const frame_bottom = y_of(:port_ansel) + 27.0

pub fn x_of(time: Int) -> F64 { left + F64(time) / minutes_per_unit }

pub fn minutes_across(distance: F64) -> Int {
  (distance * minutes_per_unit).to_int_clamped(-week, week)
}

pub fn y_of(place: Place) -> F64 { top + F64(river.length - place.mile) * units_per_mile }

// A shoal is drawn as a band across the week, which its hatching fills.
pub const band_height = 22.0

pub fn band_top(shoal: Place) -> F64 { y_of(shoal) - band_height / 2.0 }

pub data Point { x: F64, y: F64 }

fn point(time: Int, place: Place) -> Point { Point { x: x_of(time), y: y_of(place) } }

// A tow's dot is at her ordered departure, which her line misses if she's late.
pub fn departure_dot(voyage: Voyage) -> Point {
  point(voyage.sailing.departure, voyage.loading().place)
}

// The corners of a tow's line, which is level wherever the tow is stopped.
pub fn corners(calls: [Call]) -> List<Point> {
  var points = List<Point>()
  for call in calls {
    points.push(point(call.arrives, call.place))
    if call.is_stop() { points.push(point(call.leaves, call.place)) }
  }

  points
}

pub fn track(calls: [Call]) -> Text {
  corners(calls).map(it => "{it.x.to_fixed(1)},{it.y.to_fixed(1)}").join(" ")
}
