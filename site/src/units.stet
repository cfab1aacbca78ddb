// The sheet's units, and how it writes them. Times are whole minutes since Monday 00:00, depths
// and drafts are tenths of a foot, and cargo is whole tons, so no rule has to round a fraction.

pub const hour = 60
pub const day = 24 * hour
pub const week = 7 * day

pub table Weekday | short: Str | long: Str {
  mon             | "Mon"      | "Monday"
  tue             | "Tue"      | "Tuesday"
  wed             | "Wed"      | "Wednesday"
  thu             | "Thu"      | "Thursday"
  fri             | "Fri"      | "Friday"
  sat             | "Sat"      | "Saturday"
  sun             | "Sun"      | "Sunday"
}

// The time at a whole hour of one of the week's days.
pub fn at(weekday: Weekday, hours: Int) -> Int { Int(weekday) * day + hours * hour }

// A trip that starts late can end after the sheet does, on a day such as "next Tue" or "week 3
// Mon".
pub fn day_name(time: Int) -> Text {
  name = Weekday.all[time.floor_mod(week) / day].short
  match time / week {
    0 => name
    1 => "next {name}"
    else => "week {time / week + 1} {name}"
  }
}

pub fn time_of_day(time: Int) -> Text {
  minutes = time.floor_mod(day)
  "{(minutes / hour).zero_pad(2)}:{(minutes % hour).zero_pad(2)}"
}

pub fn day_and_time(time: Int) -> Text { "{day_name(time)} {time_of_day(time)}" }

pub fn duration(minutes: Int) -> Text {
  match (minutes / hour, minutes % hour) {
    (0, rest) => "{rest} min"
    (hours, 0) => "{hours} h"
    (hours, rest) => "{hours} h {rest} min"
  }
}

pub fn feet(tenths: Int) -> Text {
  sign = if tenths < 0 { "−" } else { "" }
  "{sign}{tenths.abs() / 10}.{tenths.abs() % 10} ft"
}

pub fn signed_feet(tenths: Int) -> Text {
  if tenths > 0 { "+{feet(tenths)}" } else { feet(tenths) }
}

pub fn tonnage(tons: Int) -> Text { "{tons.with_commas()} t" }

expect day_and_time(0) == "Mon 00:00"
expect day_and_time(at(:wed, 7) + 5) == "Wed 07:05"
expect day_and_time(week - 1) == "Sun 23:59"
expect day_and_time(week + day) == "next Tue 00:00"
expect [duration(45), duration(120), duration(135)] == ["45 min", "2 h", "2 h 15 min"]
expect [feet(92), feet(0), feet(-4)] == ["9.2 ft", "0.0 ft", "−0.4 ft"]
expect tonnage(12500) == "12,500 t"
