// Which tow a press on the chart takes, where several are within its reach.
import ./scale { Point, corners, departure_dot }
import ./voyage { Voyage }

// Distances are in hundredths of a pixel. The selected tow may be this much further than another.
const favor = 200

// Takes the distance to each tow. Of two that are as near, the later one is drawn on top.
pub fn tow_taken(distances: [Int], selected: Int?) -> Int {
  require not distances.is_empty()
  require if selected is some(trip) { 0 <= trip < distances.size }
  claim 0 <= result < distances.size
  claim result == selected or every distance in distances { distances[result] <= distance }
  claim if selected is some(trip) {
    (result == trip) == every distance in distances { distances[trip] <= distance + 200 }
  }

  var nearest = 0
  for trip, distance in distances {
    invariant 0 <= nearest < distances.size
    invariant every earlier in 0..trip { distances[nearest] <= distances[earlier] }

    if distance <= distances[nearest] { nearest = trip }
  }

  if selected is some(trip) and distances[trip] <= distances[nearest] + favor {
    trip
  } else {
    nearest
  }
}

// How far a point is from the middle of a tow's line or of its dot, in the chart's own units.
pub fn distance_to_tow(point: Point, voyage: Voyage) -> F64 {
  line = corners(voyage.calls)
  var least = distance(point, departure_dot(voyage))
  for i in 1..line.size {
    least = min(least, distance(point, closest(point, line[i - 1], line[i])))
  }

  least
}

// The point between `start` and `end` that's closest.
fn closest(point: Point, start: Point, end: Point) -> Point {
  if start == end { return start }
  (across, down) = (end.x - start.x, end.y - start.y)
  along =
    ((point.x - start.x) * across + (point.y - start.y) * down) / (across * across + down * down)
  part = along.clamp(0.0, 1.0)
  Point { x: start.x + part * across, y: start.y + part * down }
}

fn distance(one: Point, other: Point) -> F64 { (one.x - other.x).hypot(one.y - other.y) }

expect tow_taken([300, 100, 500], 0) == 0 and tow_taken([301, 100, 500], 0) == 1
expect tow_taken([100, 100, 500], 2) == 1 and tow_taken([100], none) == 0
