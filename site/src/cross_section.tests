import test_tabs { css, open_tab }
import ./helpers { enter }

with test_tabs

// The water's surface is at y = 34, and a foot is 5 deep.
test "the barges are drawn at their drafts, over the shallowest shoal" {
  tab = open_tab("/")
  enter(tab, "Tons in barge 1", "1320")
  expect tab.has_text(css("figcaption"), "Least water: 8.7 ft at Deacon Flats, Sat 08:38.")
  expect tab.has_text(css("figcaption"), "they may draw 8.2 ft.")
  expect tab.attribute(css(".bed"), "y") == "77.5"
  expect tab.texts(css(".barge.aground")) == ["2", "3", "4", "5"]

  // The first barge's keel is 8.2 ft down, at y = 75.
  expect tab.count(css(`.barge rect[y="15"][height="60"]`)) == 1
}
