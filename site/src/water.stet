// The water forecast, and the depth that it gives each shoal at each minute.
import json { Json }
import ./river { Place }
import ./units { day, feet, week }

pub const highest_stage = 80

// What the gauge at Harlan reads, in tenths of a foot.
pub type Stage = Int where 0 <= it <= highest_stage

// A reading for each midnight, from the one that starts the week to the one that ends it.
pub data Forecast { readings: [Stage; 8] }
pub Forecast is Json

// The minutes from `from` up to, but not including, `to`.
pub data Span { from: Int, to: Int }

// The gauge moves evenly between readings, and is rounded down, which is the safe side. Before
// the week it stays at the first reading. After it, a fall goes on and a rise doesn't.
pub fn Forecast.stage(self, time: Int) -> Int {
  claim every i, reading in @readings {
    if time == i * day { result == reading }
  }

  // Each reading counts for more the nearer it is, and less than a tenth is lost in rounding.
  claim if 0 <= time < week {
    since = time % day
    weighted = @readings[time / day] * (day - since) + @readings[time / day + 1] * since
    result * day <= weighted < (result + 1) * day
  }

  claim if time < 0 { result == @readings[0] }

  // After the week it keeps up the last day's fall, with the same rounding, until it gets to zero.
  claim if time >= week and @readings[7] < @readings[6] {
    carried_on = @readings[7] * day - (@readings[6] - @readings[7]) * (time - week)
    if carried_on < 0 { result == 0 } else { result * day <= carried_on < (result + 1) * day }
  }

  claim if time >= week and @readings[7] >= @readings[6] { result == @readings[7] }
  claim 0 <= result <= highest_stage

  if time <= 0 { return @readings[0] }
  if time >= week { return @stage_after_week(time - week) }
  (earlier, later) = (@readings[time / day], @readings[time / day + 1])
  earlier + ((later - earlier) * (time % day)).floor_div(day)
}

fn Forecast.stage_after_week(self, minutes: Int) -> Int {
  fall = @fall_after_week()
  if fall == 0 { return @readings[7] }
  if minutes > @readings[7] * day / fall { return 0 }
  @readings[7] - (fall * minutes).ceil_div(day)
}

// The tenths of a foot that the gauge loses each day, once the forecast has ended.
fn Forecast.fall_after_week(self) -> Int { max(@readings[6] - @readings[7], 0) }

// What the form and the orders say of the days after the last reading.
pub fn Forecast.assumption(self) -> Text {
  fall = @fall_after_week()
  course = if fall > 0 {
    "go on falling {feet(fall)} a day, until it reads zero"
  } else {
    "hold steady at {feet(@readings[7])}"
  }

  "the gauge is taken to {course}"
}

pub fn Forecast.depth(self, shoal: Place, time: Int) -> Int {
  claim never panics

  // A shoal follows what the gauge read earlier, and never what it has yet to read.
  claim every read_at: Int {
    if time == read_at + shoal.lag {
      read_at <= time and result - shoal.at_zero == @stage(read_at)
    }
  }

  // The gauge is steady before the week, so `max` only keeps the earliest times from overflowing.
  shoal.at_zero + @stage(max(time, 0) - shoal.lag)
}

// The times in the week when a shoal has less water than is needed. These are the hatched patches.
pub fn Forecast.closures(self, shoal: Place, needed: Int) -> List<Span> {
  claim every time in 0..week { covers(result, time) == (@depth(shoal, time) < needed) }

  var spans = List<Span>()
  var from = 0
  for now in 0..week {
    invariant 0 <= from <= now and spans.all(span => span.to <= from)
    invariant every time in 0..from { covers(spans, time) == (@depth(shoal, time) < needed) }
    invariant every time in from..now { @depth(shoal, time) < needed }

    if @depth(shoal, now) < needed { continue }
    if from < now { spans.push(Span { from, to: now }) }
    from = now + 1
  }

  if from < week { spans.push(Span { from, to: week }) }
  spans
}

spec fn covers(spans: [Span], time: Int) -> Bool { spans.any(span => span.from <= time < span.to) }

// Needing more water never opens a shoal that was closed.
pub proof fn patches_only_grow(forecast: Forecast, shoal: Place, less: Int, more: Int, time: Int) {
  require less <= more and 0 <= time < week
  claim if covers(forecast.closures(shoal, less), time) {
    covers(forecast.closures(shoal, more), time)
  }
}

// Once the forecast has ended, nobody is promised more water for coming later.
pub proof fn never_rises_after_the_week(forecast: Forecast, sooner: Int, later: Int) {
  require week <= sooner <= later
  claim 0 <= forecast.stage(later) <= forecast.stage(sooner) <= forecast.readings[7]
}
