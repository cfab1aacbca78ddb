// Where each tow's name is written on the chart, so that all of it can be read.
import ./bookings { Booking }
import ./plan { Plan }
import ./scale { right, x_of, y_of }

// The names are typed, and this allows for the widest of the typewriter faces.
const letter_width = 7.0

pub data Patch { left: F64, top: F64, width: F64, height: F64 }

fn Patch.overlaps(self, other: Patch) -> Bool {
  -@width < @left - other.left < other.width and -@height < @top - other.top < other.height
}

pub fn name_baseline(booking: Booking) -> F64 {
  y_of(booking.from) + if booking.is_upbound() { 16.0 } else { -8.0 }
}

// Where each name starts, in the order of the trips. A name follows its departure, and moves left
// as far as it must to clear the end of the week, the remarks' numbers and a later tow's name.
pub fn name_starts(plan: Plan, take taken: List<Patch>) -> List<F64> {
  var starts = List.filled(plan.tows.size, 0.0)
  for trip in plan.trips().sorted_by(it => -plan.tow(it).departure) {
    width = F64(plan.name_of(trip).size) * letter_width
    left = min(x_of(plan.tow(trip).departure) + 11.0, right - width)
    var patch = Patch { left, top: name_baseline(plan.booking_of(trip)) - 9.0, width, height: 12.0 }
    while taken.any(other => patch.overlaps(other)) { patch.left -= 2.0 }
    starts[trip] = patch.left
    taken.push(patch)
  }

  starts
}
