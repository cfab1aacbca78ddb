import ./units { at }

// The gauge falls a foot a day.
const falling = Forecast { readings: [70, 60, 50, 40, 30, 20, 10, 0] }

test "the gauge moves evenly between readings, and rounds down" {
  expect falling.stage(at(:tue, 12)) == 55
  expect falling.stage(at(:tue, 12) + 1) == 54
  expect falling.stage(-day) == 70
  expect falling.stage(week + day) == 0
}

fn ending(sunday: Stage, last: Stage) -> Forecast {
  Forecast { readings: [40, 40, 40, 40, 40, 70, sunday, last] }
}

test "after the week, the last day's fall goes on evenly, rounded down, and stops at zero" {
  forecast = ending(21, 16)
  expect [0, 1, 288, 289, day, 3 * day, 3 * day + 1, 4 * day].map(it => forecast.stage(week + it))
    == [16, 15, 15, 14, 11, 1, 0, 0]
}

test "the slowest fall and the fastest both end at zero, however late it is" {
  expect ending(80, 79).stage(week + 78 * day) == 1
  expect ending(80, each(79, 1, 0)).depth(:hogback, Int.max_value()) == 53
}

test "a gauge that ends level or rising holds its last reading" {
  expect ending(each(30, 29, 0), 30).stage(week + each(1, day, 400 * day)) == 30
}

test "a shoal feels the gauge some hours later" {
  expect falling.depth(:widows_bar, at(:wed, 2)) == 62 + 50
  expect falling.depth(:hogback, at(:wed, 14)) == 53 + 50
}

// No claim can say that the river's table has the right numbers in it.
test "each shoal has its own depth, and its own lag to the minute" {
  for (shoal, hours, depth) in [
    (Place.widows_bar, 2, 112),
    (Place.crow_crossing, 8, 105),
    (Place.hogback, 14, 103),
    (Place.deacon_flats, 18, 106),
  ] {
    expect falling.depth(shoal, at(:wed, hours)) == depth
    expect falling.depth(shoal, at(:wed, hours) + 1) == depth - 1
  }
}

test "a deeper barge closes a shoal sooner" {
  expect falling.closures(:hogback, 83) == [Span { from: at(:fri, 14) + 1, to: week }]
  expect falling.closures(:hogback, 93) == [Span { from: at(:thu, 14) + 1, to: week }]
  expect falling.closures(:hogback, 53) == []
  expect falling.closures(:hogback, 124) == [Span { from: 0, to: week }]
}

test "a rise opens a window between two patches" {
  rain = Forecast { readings: [20, 20, 20, 40, 20, 20, 20, 20] }
  expect rain.closures(:widows_bar, 92)
    == [Span { from: 0, to: at(:wed, 14) }, Span { from: at(:thu, 14) + 1, to: week }]
}
