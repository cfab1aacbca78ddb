// The water forecast, and the depth that it gives each shoal at each minute.
import json { Json }
import ./river { Place }
import ./units { day, week }

pub const highest_stage = 80

// What the gauge at Harlan reads, in tenths of a foot.
pub type Stage = Int where 0 <= it <= highest_stage

// A reading for each midnight, from the one that starts the week to the one that ends it.
pub data Forecast { readings: [Stage; 8] }
pub Forecast is Json

// The minutes from `from` up to, but not including, `to`.
pub data Span { from: Int, to: Int }

// The gauge moves evenly between readings, and is rounded down, which is the safe side. Outside
// the week it stays at the nearest reading.
pub fn Forecast.stage(self, time: Int) -> Int {
  claim every i, reading in @readings {
    if time == i * day { result == reading }
  }

  // Each reading counts for more the nearer it is, and less than a tenth is lost in rounding.
  claim if 0 <= time < week {
    since = time % day
    weighted = @readings[time / day] * (day - since) + @readings[time / day + 1] * since
    result * day <= weighted < (result + 1) * day
  }

  // The forecast never promises more water than the readings on either side, or less than both.
  claim if 0 <= time < week {
    (before, after) = (@readings[time / day], @readings[time / day + 1])
    min(before, after) <= result <= max(before, after)
  }

  claim if time < 0 { result == @readings[0] }
  claim if time > week { result == @readings[7] }

  if time <= 0 { return @readings[0] }
  if time >= week { return @readings[7] }
  (earlier, later) = (@readings[time / day], @readings[time / day + 1])
  earlier + ((later - earlier) * (time % day)).floor_div(day)
}

pub fn Forecast.depth(self, shoal: Place, time: Int) -> Int {
  claim never panics

  // A shoal follows what the gauge read earlier, and never what it has yet to read.
  claim every read_at: Int {
    if time == read_at + shoal.lag {
      read_at <= time and result - shoal.at_zero == @stage(read_at)
    }
  }

  // The gauge is steady before the week, so `max` only keeps the earliest times from overflowing.
  shoal.at_zero + @stage(max(time, 0) - shoal.lag)
}

// The times in the week when a shoal has less water than is needed. These are the hatched patches.
pub fn Forecast.closures(self, shoal: Place, needed: Int) -> List<Span> {
  claim every time in 0..week { covers(result, time) == (@depth(shoal, time) < needed) }

  var spans = List<Span>()
  var from = 0
  for now in 0..week {
    invariant 0 <= from <= now and spans.all(span => span.to <= from)
    invariant every time in 0..from { covers(spans, time) == (@depth(shoal, time) < needed) }
    invariant every time in from..now { @depth(shoal, time) < needed }

    if @depth(shoal, now) < needed { continue }
    if from < now { spans.push(Span { from, to: now }) }
    from = now + 1
  }

  if from < week { spans.push(Span { from, to: week }) }
  spans
}

spec fn covers(spans: [Span], time: Int) -> Bool { spans.any(span => span.from <= time < span.to) }

// Needing more water never opens a shoal that was closed.
pub proof fn patches_only_grow(forecast: Forecast, shoal: Place, less: Int, more: Int, time: Int) {
  require less <= more and 0 <= time < week
  claim if covers(forecast.closures(shoal, less), time) {
    covers(forecast.closures(shoal, more), time)
  }
}
