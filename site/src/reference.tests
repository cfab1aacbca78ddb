import test_tabs { css, open_tab }

with test_tabs

test "the loading table has each hull's tons, down to its full draft" {
  tab = open_tab("/")
  expect tab.texts(css(".loading tbody tr:nth-child(5) > *"))
    == ["9.0 ft", "1,036 t", "1,480 t", "1,628 t"]
  expect tab.texts(css(".loading tbody tr:nth-child(8) > *")) == ["12.0 ft", "–", "–", "2,288 t"]
}

test "the standing rules explain trips and bookings" {
  tab = open_tab("/")
  for words in [
    "up to 3 trips",
    "runs empty",
    "the boat is late",
    "Sun 23:30 at the latest",
    "handed to another boat",
    "what they can’t hold goes ashore",
    "up to 12 bookings",
  ] {
    expect tab.has_text(css(".reference ul"), words)
  }
}
