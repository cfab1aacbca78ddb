// The water forecast, drawn on the chart's time axis. Its readings can be dragged or typed.
import ./desk
import ./gestures { Drag, Drawing }
import ./grid { TimeRules }
import ./opening_week { ForecastToTry }
import ./refusals { Figure }
import ./scale { left, right, width, x_of }
import ./scroller { Margin }
import ./units { day, day_name }
import ./water { Stage, highest_stage }

type Feet = Decimal(1)

// A tenth of a foot is one unit high.
const zero_y = 90.0
const height = zero_y + 5.0

fn y_of_stage(stage: Int) -> F64 { zero_y - F64(stage) }

pub view Gauge() {
  <section aria-label="Water forecast">
    <div class="layers">
      <Hydrograph/>
      <GaugeScale/>
    </div>
    <div class="readings">
      <span class="hint">"Feet at midnight"</span>
      for midnight, stage in desk.current.forecast.readings key midnight {
        <input
          inputmode="decimal"
          aria-label="{Figure.reading.label} {day_name(midnight * day)}"
          style.left="{x_of(midnight * day) * 100.0 / width}%"
          value={some(Feet.units(stage))}
          on.change={set_reading(midnight, value)}
        />
      }
    </div>
  </section>
}

view Hydrograph() {
  readings = desk.current.forecast.readings
  surface =
    List.filled_by(readings.size, i => "{x_of(i * day)},{y_of_stage(readings[i])}").join(" ")

  <Drawing
    id="gauge"
    height={height}
    role="img"
    aria-label="The gauge at Harlan through the week"
    on.drag={drag_reading(value)}
  >
    <polygon points="{left},{zero_y} {surface} {right},{zero_y}"/>
    <TimeRules from_y={y_of_stage(highest_stage)} to_y={zero_y}/>
    <polyline points={surface}/>
    for midnight, stage in readings key midnight {
      // With an `on.pointermove`, even an empty one, a reading follows the pointer off the gauge.
      <circle
        cx={x_of(midnight * day)}
        cy={y_of_stage(stage)}
        r="5"
        on.pointerdown={gestures.take_hold(:reading(midnight), event)}
        on.pointermove={}
        on.touchmove={gestures.hold_page_still(event.handle)}
      />
    }
  </Drawing>
}

// This stops short of Monday's reading, which is on the frame.
view GaugeScale() {
  <Margin aria-label="The gauge’s scale" across={left - 7.0} height={height}>
    <text class="heading" x="0" y="24">"FORECAST"</text>
    <text class="caption" x="0" y="39">"Gauge at Harlan"</text>
    for stage in 0..=highest_stage by 20 {
      <text class="level" x={left - 9.0} y={y_of_stage(stage) + 3.0}>"{stage / 10}"</text>
    }
  </Margin>
}

pub view ForecastsToTry() {
  <div class="line" role="group" aria-label="Forecasts to try">
    <span class="hint">"Try a forecast:"</span>
    for choice in ForecastToTry.all {
      <button
        class="small"
        aria-pressed={desk.current.forecast == choice.forecast()}
        on.click={desk.change(plan => plan.set_forecast(choice.forecast()))}
      >
        {choice.title}
      </button>
    }
  </div>
}

fn drag_reading(drag: Drag) {
  :reading(midnight) = drag.handle else return
  rise = (-drag.down).round()
  desk.preview(plan => {
    stage = F64(plan.forecast.readings[midnight]) + rise
    plan.set_reading(midnight, stage.to_int_clamped(0, highest_stage))
  })
}

fn set_reading(midnight: Int, entered: Feet?) {
  reading = entered else return Figure.reading.refuse()
  stage = Stage.of(reading.units) else return Figure.reading.refuse()
  desk.enter_figure(plan => plan.set_reading(midnight, stage))
}
