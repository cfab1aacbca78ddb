// The models in other tests write their figures with these functions, so they're tried in full
// here.

test "every minute of four weeks is written as a clock would show it" {
  var time = 0
  for prefix in ["", "next ", "week 3 ", "week 4 "] {
    for name in ["Mon", "Tue", "Wed", "Thu", "Fri", "Sat", "Sun"] {
      for hours in 0..24 {
        for minutes in 0..60 {
          expect day_and_time(time) == "{prefix}{name} {hours.zero_pad(2)}:{minutes.zero_pad(2)}"
          time += 1
        }
      }
    }
  }
}

test "every wait reads back as the same minutes" {
  for minutes in 0..week {
    written = duration(minutes)
    var total = 0
    for part in written.words().list().chunks(2) {
      count = part[0].to_int() else panic("each part starts with a number")
      total += if part[1] == "h" { 60 * count } else { count }
    }

    expect total == minutes
  }
}

test "every depth reads back as the same tenths" {
  for tenths in -150..=150 {
    expect feet(tenths) == "{(F64(tenths) / 10.0).to_fixed(1)} ft".replace("-", "−")
  }
}
