import test_tabs { css, open_tab }

with test_tabs

test "a booking adds up its tows, and is unloaded when the last of them is" {
  tab = open_tab("/")
  expect tab.texts(css(".bookings tbody tr:first-child > *"))[3..]
    == ["Ada Mae and Big Otter", "15,500 t", "500 t", "16,000 t", "Sat 00:00", "Fri 15:10"]
  expect tab.texts(css(".bookings .trouble")) == ["500 t", "Fri 22:04"]
}

test "the loading table has each hull's tons, down to its full draft" {
  tab = open_tab("/")
  expect tab.texts(css(".loading tbody tr:nth-child(5) > *"))
    == ["9.0 ft", "1,036 t", "1,480 t", "1,628 t"]
  expect tab.texts(css(".loading tbody tr:nth-child(8) > *")) == ["12.0 ft", "–", "–", "2,288 t"]
}

test "the standing rules explain trips and bookings" {
  tab = open_tab("/")
  for words in [
    "up to 3 trips",
    "runs empty",
    "the boat is late",
    "Sun 23:30 at the latest",
    "handed to another boat",
    "what they can’t hold goes ashore",
    "up to 12 bookings",
  ] {
    expect tab.has_text(css(".reference ul"), words)
  }
}
