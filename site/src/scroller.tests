import test_tabs { BrowserTab, css, open_blank_tab }
import ./fleet { Boat }
import ./helpers { move_tow, select_tow, selected_on_chart }

with test_tabs

fn open_phone() -> BrowserTab {
  tab = open_blank_tab()
  tab.resize(390, 800)
  tab.visit("/")
  tab
}

// The names of places are in view, and the tow's departure and name are to the right of them.
fn shows_departure(tab: BrowserTab, boat: Boat) -> Bool {
  (box, margin) = (tab.bounding_box(css("#scroller")), tab.bounding_box(css("#places")))
  places = tab.bounding_boxes(css("#places .name"))
  parts = tab.bounding_boxes(css(".tow.ink-{boat.name} :is(.grip, .name)"))
  (edge, end) = (margin.x + margin.width, box.x + box.width)
  places.count(it => box.x <= it.x and it.x + it.width <= edge) == 11
    and parts.count(it => edge <= it.x and it.x + it.width <= end) == 2
}

test "a phone opens on Egret's departure, and slides to each tow that's chosen by its tab" {
  tab = open_phone()
  expect shows_departure(tab, :egret) and not shows_departure(tab, :ada_mae)
  for boat in Boat.all {
    select_tow(tab, boat.title)
    expect shows_departure(tab, boat)
  }

  tab.press("right")
  expect shows_departure(tab, :ada_mae)
}

test "the last departure is shown too, by pressing the same tab again or on a reload" {
  tab = open_phone()
  move_tow(tab, "Egret", "Sunday", "23:30")
  select_tow(tab, "Egret")
  expect shows_departure(tab, :egret)
  tab.reload()
  expect shows_departure(tab, :egret)
}

test "the page doesn't jump when a tab is chosen, whether or not the chart is in sight" {
  tab = open_phone()
  expect tab.bounding_box(css("main")).y == 0.0
  tab.resize(each(360, 390), 900)
  tab.scroll_by(css("html"), 0.0, each(0.0, 600.0))
  landmarks = css(`h1, [role="tablist"]`)
  before = tab.bounding_boxes(landmarks)
  for boat in Boat.all {
    select_tow(tab, boat.title)
    expect tab.bounding_boxes(landmarks) == before
  }
}

test "taking hold of a tow's line doesn't slide the chart from under the finger" {
  tab = open_phone()
  before = tab.bounding_box(css("#chart"))
  tab.tap(css(".ink-fair_dealer .grip"))
  expect selected_on_chart(tab) == ["Fair Dealer"]
  expect tab.bounding_box(css("#chart")) == before
}
