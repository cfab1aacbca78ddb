import test_tabs { css, open_tab }
import ./pointing { ada_maes_dot, move_to, press_on }

with test_tabs

// In two parts, Egret is 2½ hours longer at Lock 2, so Fair Dealer no longer waits 12 minutes for
// her at Lock 1. Egret waits 18 there instead, takes 2½ more, and finds the berth free.
test "a change names each tow that it moved, and so does undoing it" {
  tab = open_tab("/")
  expect tab.count(css(".former")) == 0 and tab.count(css(".knock-on b")) == 0
  tab.click("Add a rake barge")
  expect tab.texts(css(".knock-on b")) == ["Egret finishes 40 min later."]
  before = tab.attribute(css(".ink-fair_dealer .track"), "points")

  tab.click("Add a rake barge")
  expect tab.texts(css(".knock-on b"))
    == ["Egret finishes 2 h 56 min later.", "Fair Dealer finishes 12 min sooner."]
  expect tab.count(css(".former")) == 2
  expect tab.attribute(css(".former.ink-fair_dealer"), "points") == before

  tab.click("Undo")
  expect tab.texts(css(".knock-on b"))
    == ["Egret finishes 2 h 56 min sooner.", "Fair Dealer finishes 12 min later."]
}

test "a drag is compared with where it began" {
  tab = open_tab("/")
  tab.click("Add a rake barge")
  press_on(tab, ada_maes_dot)
  move_to(tab, ada_maes_dot.hours_later(2.0))
  expect tab.texts(css(".knock-on b")) == ["Ada Mae finishes 2 h later."]
}
