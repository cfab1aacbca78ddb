// Where each tow's name is written on the chart, so that all of it can be read.
import ./bookings { Booking }
import ./patches { Patch }
import ./plan { Plan }
import ./river { docks }
import ./scale { right, x_of, y_of }

// The names are typed, and this allows for the widest of the typewriter faces.
const letter_width = 7.0

// A name's patch starts this far above its baseline.
pub const ascent = 9.5

fn name_baseline(booking: Booking) -> F64 {
  y_of(booking.from) + if booking.is_upbound() { 16.0 } else { -8.0 }
}

// Where each name is, in the order of the trips. A name follows its departure, and moves as far as
// it must to clear the end of the week, the remarks' numbers and a later tow's name.
pub fn name_patches(plan: Plan, take taken: List<Patch>) -> List<Patch> {
  // On a dock's own line, a name would be hidden by the tows that stop there.
  for dock in docks() {
    taken.push(Patch { left: 0.0, top: y_of(dock) - 3.0, width: right, height: 6.0 })
  }

  var placed = List<(Int, Patch)>()
  for trip in plan.trips().sorted_by(it => -plan.tow(it).departure) {
    width = F64(plan.name_of(trip).size) * letter_width
    wanted = Patch {
      left: min(x_of(plan.tow(trip).departure) + 11.0, right - width),
      top: name_baseline(plan.booking_of(trip)) - ascent,
      width,
      height: 14.0,
    }

    patch = wanted.moved_clear(taken, right)
    placed.push((trip, patch))
    taken.push(patch)
  }

  placed.sorted_by(it => it.0).map(it => it.1)
}
