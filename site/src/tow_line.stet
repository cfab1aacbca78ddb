// One tow on the chart: a sloping line, with a bar for each stop and a yellow one for each wait.
import ./fleet { Boat }
import ./scale { track, x_of, y_of }
import ./voyage { Call, Voyage }

const part_gap = 2.0

pub view TowLine(boat: Boat, voyage: Voyage) {
  <g class="tow ink-{boat.name}">
    <polyline class="track" points={track(voyage, 0, voyage.unloaded())}/>
    for call in voyage.calls key call.place {
      if call.is_stop() {
        <Stop
          call={call}
          parts={
            if call.place.kind == :lock and voyage.sailing.locks_in_two_parts() { 2 } else { 1 }
          }
        />
      }
    }
    <text
      class="name haloed"
      x={x_of(voyage.sailing.departure) + 11.0}
      y={y_of(boat.booking.from) + if boat.booking.is_upbound() { 16.0 } else { -8.0 }}
    >
      {boat.title}
    </text>
  </g>
}

// A lockage in two parts is drawn as two bars.
view Stop(call: Call, parts: Int) {
  each_width = (x_of(call.leaves) - x_of(call.starts) + part_gap) / F64(parts)

  for part in 0..parts {
    <rect
      class="stop"
      x={x_of(call.starts) + F64(part) * each_width}
      y={y_of(call.place) - 3.0}
      width={each_width - part_gap}
      height="6"
    />
  }
}

// A tow only waits while another is stopped there, so these are drawn under all of the lines.
pub view Waits(boat: Boat, voyage: Voyage) {
  for call in voyage.calls key call.place {
    if call.wait() == 0 { continue }
    x = x_of(call.arrives)
    <rect
      class="wait ink-{boat.name}"
      x={x}
      y={y_of(call.place) - 8.0}
      width={x_of(call.starts) - x}
      height="16"
    />
  }
}
