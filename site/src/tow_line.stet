// One tow on the chart: a sloping line, with a bar for each stop and a yellow one for each wait.
// Its empty run is dashed.
import ./desk
import ./names { ascent }
import ./patches { Patch }
import ./scale { departure_dot, track, x_of, y_of }
import ./trips { earliest_departure }
import ./units { week }
import ./voyage { Call }

const part_gap = 2.0

pub view TowLine(trip: Int, name_patch: Patch, is_selected: Bool, is_hovered: Bool, ...g) {
  (boat, voyage) = (desk.current.tow(trip).boat, desk.voyages[trip])
  (loads_at, dot) = (voyage.sailing.loads_at, departure_dot(voyage))
  <g class="tow ink-{boat.name}" class.selected={is_selected} class.hovered={is_hovered} ...>
    <polyline class="reach" points={track(voyage.calls)}/>
    if loads_at > 0 {
      <polyline class="empty-run" points={track(voyage.calls[..loads_at + 1])}/>
    }
    <polyline class="track" points={track(voyage.calls[loads_at..])}/>
    for step, call in voyage.calls key step {
      if call.is_stop() {
        <Stop
          call={call}
          parts={
            if call.place.kind == :lock and voyage.sailing.locks_in_two_parts() { 2 } else { 1 }
          }
        />
      }
    }
    <circle class="grip" cx={dot.x} cy={dot.y} r="6"/>
    <text class="name haloed" x={name_patch.left} y={name_patch.top + ascent}>
      {desk.current.name_of(trip)}
    </text>
  </g>
}

// A lockage in two parts is drawn as two bars.
view Stop(call: Call, parts: Int) {
  each_width = (x_of(call.leaves) - x_of(call.starts) + part_gap) / F64(parts)

  for part in 0..parts {
    <rect
      class="stop"
      class.unladen={call.is_empty_run}
      x={x_of(call.starts) + F64(part) * each_width}
      y={y_of(call.place) - 3.0}
      width={each_width - part_gap}
      height="6"
    />
  }
}

// A tow only waits while another is stopped there, so these are drawn under all of the lines.
pub view Waits(trip: Int) {
  for step, call in desk.voyages[trip].calls key step {
    if call.wait() == 0 { continue }
    x = x_of(call.arrives)
    <rect
      class="wait ink-{desk.current.tow(trip).boat.name}"
      x={x}
      y={y_of(call.place) - 8.0}
      width={x_of(call.starts) - x}
      height="16"
    />
  }
}

// Brackets for the earliest that a tow can leave, and the latest that it should be unloaded.
// The chart ends with the week, so a later one isn't drawn.
pub view Deadlines(trip: Int) {
  (booking, ready) = (desk.current.booking_of(trip), earliest_departure(desk.current, trip))
  (ready_x, ready_y) = (x_of(ready), y_of(booking.from))
  (due_x, due_y) = (x_of(booking.due), y_of(booking.to))

  <g class="deadlines ink-{desk.current.tow(trip).boat.name}">
    if ready <= week {
      <path class="ready" d="M{ready_x} {ready_y} m4 -11 h-4 v22 h4"/>
      <text
        class="haloed"
        x={ready_x - 4.0}
        y={ready_y + if booking.is_upbound() { -7.0 } else { 14.0 }}
        text-anchor="end"
      >
        "ready"
      </text>
    }
    if booking.due <= week {
      <path class="due" d="M{due_x} {due_y} m-4 -11 h4 v22 h-4"/>
      <text class="haloed" x={due_x + 4.0} y={due_y - 7.0}>"due"</text>
    }
  </g>
}
