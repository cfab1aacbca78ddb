// Where each tow's name is written on the chart, so that all of it can be read.
import ./bookings { Booking }
import ./plan { Plan }
import ./river { docks }
import ./scale { bottom, right, x_of, y_of }

// The names are typed, and this allows for the widest of the typewriter faces.
const letter_width = 7.0

// A name's patch starts this far above its baseline.
pub const ascent = 9.5

pub data Patch { left: F64, top: F64, width: F64, height: F64 }

fn Patch.overlaps(self, other: Patch) -> Bool {
  -@width < @left - other.left < other.width and -@height < @top - other.top < other.height
}

// Moves a patch left until it's clear of those that are taken. If its row runs out, it tries to
// the right as far as `end`, and then the rows above and below.
pub fn Patch.moved_clear(self, taken: [Patch], end: F64) -> Patch {
  for attempt in 0..80 {
    rows_away = if attempt % 2 == 0 { attempt / 2 } else { -(attempt + 1) / 2 }
    start = Patch { ..self, left: max(@left, scale.left), top: @top + F64(rows_away) * @height }
    if start.top < 30.0 or start.top + @height > bottom + 27.0 { continue }
    for step in [-2.0, 2.0] {
      if start.slid_clear(taken, step, end) is some(clear) { return clear }
    }
  }

  // Every row is full.
  self
}

fn Patch.slid_clear(take self, taken: [Patch], step: F64, end: F64) -> Patch? {
  while scale.left <= @left and @left + @width <= end {
    other = taken.first_where(it => @overlaps(it)) else return self
    overlap = if step < 0.0 {
      @left + @width - other.left
    } else {
      other.left + other.width - @left
    }

    @left += step * max((overlap / step.abs()).ceil(), 1.0)
  }

  none
}

fn name_baseline(booking: Booking) -> F64 {
  y_of(booking.from) + if booking.is_upbound() { 16.0 } else { -8.0 }
}

// Where each name is, in the order of the trips. A name follows its departure, and moves as far as
// it must to clear the end of the week, the remarks' numbers and a later tow's name.
pub fn name_patches(plan: Plan, take taken: List<Patch>) -> List<Patch> {
  // On a dock's own line, a name would be hidden by the tows that stop there.
  for dock in docks() {
    taken.push(Patch { left: 0.0, top: y_of(dock) - 3.0, width: right, height: 6.0 })
  }

  var placed = List<(Int, Patch)>()
  for trip in plan.trips().sorted_by(it => -plan.tow(it).departure) {
    width = F64(plan.name_of(trip).size) * letter_width
    wanted = Patch {
      left: min(x_of(plan.tow(trip).departure) + 11.0, right - width),
      top: name_baseline(plan.booking_of(trip)) - ascent,
      width,
      height: 14.0,
    }

    patch = wanted.moved_clear(taken, right)
    placed.push((trip, patch))
    taken.push(patch)
  }

  placed.sorted_by(it => it.0).map(it => it.1)
}
