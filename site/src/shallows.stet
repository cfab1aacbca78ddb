// When each shoal is closed to the selected tow, and what water it finds there.
import ./desk
import ./passage { water_found }
import ./river { Place, shoals }
import ./scale { band_height, band_top, x_of, y_of }
import ./selection
import ./units { day_and_time, signed_feet, week }
import ./water { Span }

// These are named so that the patches aren't worked out again when only a departure moves.
live needed = selection.trip.map(trip => desk.current.tow(trip).water_needed())
live forecast = desk.current.forecast

live closures: List<(Place, List<Span>)> = match @needed {
  some(water) => shoals().map(shoal => (shoal, @forecast.closures(shoal, water)))
  none => []
}

pub view Hatching() {
  <pattern
    id="hatch"
    width="5"
    height="5"
    patternUnits="userSpaceOnUse"
    patternTransform="rotate(45)"
  >
    <line x1="1" x2="1" y1="0" y2="5"/>
  </pattern>
  for (shoal, spans) in @closures key shoal {
    <g class="closures {shoal.name}">
      for i, span in spans key i {
        <rect
          fill="url(#hatch)"
          x={x_of(span.from).to_fixed(1)}
          y={band_top(shoal)}
          width={(x_of(span.to) - x_of(span.from)).to_fixed(1)}
          height={band_height}
        />
      }
    </g>
  }
}

pub view ClosingTimes() {
  for (shoal, spans) in @closures key shoal {
    <g class="closures {shoal.name}">
      <text class.open={spans.is_empty()} x="31" y={y_of(shoal) + 14.0}>{closing_time(spans)}</text>
    </g>
  }
}

// The words under a shoal's name, which say the first thing that happens to it.
fn closing_time(spans: [Span]) -> Text {
  first = spans.first() else return "open all week"
  if first.from > 0 { return "closes {day_and_time(first.from)}" }
  if first.to < week { "opens {day_and_time(first.to)}" } else { "closed all week" }
}

// The water that's to spare, or lacking, where the line crosses each shoal.
pub view Soundings(trip: Int) {
  for step, call in desk.voyages[trip].calls key step {
    if call.place.kind != :shoal { continue }
    spare = water_found(desk.current.forecast, call) - desk.current.tow(trip).water_needed_at(call)
    <g class="sounding" class.lacking={spare < 0}>
      <circle cx={x_of(call.arrives)} cy={y_of(call.place)} r="3.5"/>
      <text class="haloed" x={x_of(call.arrives) + 10.0} y={y_of(call.place) + 3.5}>
        {signed_feet(spare)}
      </text>
    </g>
  }
}

expect closing_time([]) == "open all week"
expect closing_time([Span { from: 0, to: 90 }]) == "opens Mon 01:30"
expect closing_time([Span { from: 0, to: week }]) == "closed all week"
