import test_tabs { css, open_tab }

with test_tabs

test "the tally has the tons loaded, ashore and booked" {
  tab = open_tab("/")
  expect tab.texts(css(".tally dd")) == ["39,900 t", "500 t", "40,400 t"]
}
