test "a draft is read from the loading table, and rounded up" {
  expect Barge { hull: :rake, tons: 0 }.draft() == 16
  expect Barge { hull: :rake, tons: 1480 }.draft() == 90
  expect Barge { hull: :rake, tons: 1481 }.draft() == 91
  expect Hull.all.map(hull => hull.capacity()) == [1036, 1880, 2288]
}

test "the deepest barge need not be the heaviest" {
  expect deepest_draft([Barge { hull: :box, tons: 1100 }, Barge { hull: :standard, tons: 980 }])
    == 86
}

test "trimming levels the drafts, and not the tons" {
  mixed = [Barge { hull: :standard, tons: 1000 }, Barge { hull: :box, tons: 800 }]
  expect trimmed(mixed, 1800).map(barge => barge.tons) == [700, 1100]
  expect trimmed(mixed, 0).map(barge => barge.tons) == [0, 0]
}

test "trimming never overfills a small hull" {
  mixed = [Barge { hull: :standard, tons: 0 }, Barge { hull: :box, tons: 0 }]
  expect trimmed(mixed, 3000).map(barge => barge.tons) == [1036, 1964]
}
