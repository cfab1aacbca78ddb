// The remarks, as a numbered list and as the same numbers on the chart.
import ./desk
import ./knock_on { KnockOn }
import ./patches { Patch }
import ./plan { Plan }
import ./remarks { Remark }
import ./scale { Point, right, width, x_of, y_of }
import ./selection
import ./units { week }

const mark_width = 15.0

// What the numbers cover on the chart.
pub live mark_patches = place_marks(desk.current, desk.numbered_remarks)

pub view RemarkList() {
  <section class="remarks part" aria-label="Remarks">
    <header><h2>"Remarks"</h2><KnockOn/></header>
    if desk.numbered_remarks.is_empty() {
      <p class="cleared typed">
        <strong>"Cleared to sail"</strong>
        "Every ton is aboard, every shoal is cleared and every delivery is on time."
      </p>
    }
    <ol>
      for i, remark in desk.numbered_remarks key i {
        <li class.selected={remark.trip() is not none and remark.trip() == selection.trip}>
          <button class="plain" on.click={show(remark)}>
            <span class="numeral">"{i + 1}"</span>
            " "
            <b>{remark.trouble.title}</b>
            " "
            <span class="typed">{remark.sentence(desk.current)}</span>
          </button>
        </li>
      }
    </ol>
  </section>
}

fn show(remark: Remark) {
  trip = remark.trip() else return Window.focus("bookings")
  selection.select(trip)
}

pub view RemarkMarks() {
  for i, patch in @mark_patches key i {
    middle = patch.middle()
    <g class="mark" class.three-digits={i + 1 >= 100}>
      <circle cx={middle.x.to_fixed(1)} cy={middle.y.to_fixed(1)} r={mark_width / 2.0}/>
      <text x={middle.x} y={middle.y + 3.5}>"{i + 1}"</text>
    </g>
  }
}

// A number that would cover an earlier one moves aside.
fn place_marks(plan: Plan, all: [Remark]) -> List<Patch> {
  var taken = List<Patch>()
  for remark in all {
    wanted = Patch.square_around(natural_point(plan, remark), mark_width)
    taken.push(wanted.moved_clear(taken, width))
  }

  taken
}

// A number stands on the side of its tow's line that has no labels. One that falls after the end of
// the week goes in the margin.
fn natural_point(plan: Plan, remark: Remark) -> Point {
  ahead = if remark.trip() is some(trip) and plan.booking_of(trip).is_upbound() {
    -1.0
  } else {
    1.0
  }

  (across, down) = match remark.trouble {
    :aground(_, _, _) => (-15.0, 4.0 * ahead)
    :berth_busy(_, _, _) | :boat_late(_, _) => (-10.0, 14.0 * ahead)
    :left_ashore(_, _, _) => (-6.0, 17.0 * ahead)
    :late(_) => (9.0, 10.0)
  }

  x = if remark.time > week { right + 9.0 } else { x_of(remark.time) + across }
  Point { x, y: y_of(remark.place) + down }
}
