// Steps and questions that several files of page tests share.
import test_tabs { BrowserTab, css, role }

pub fn departure_of(tab: BrowserTab, boat: Str) -> Text? {
  tab.attribute("Departure of {boat}", "aria-valuetext")
}

pub fn remarks_shown(tab: BrowserTab) -> List<Text> { tab.texts(css(".remarks li .typed")) }

pub fn select_tow(tab: BrowserTab, boat: Str) { tab.click(role(:tab, boat)) }

pub fn move_tow(tab: BrowserTab, boat: Str, weekday: Str, time: Str) {
  select_tow(tab, boat)
  tab.type("Day of departure", weekday)
  tab.type("Time of departure", time)
}

// The tons loaded, ashore and booked.
pub fn tally(tab: BrowserTab) -> List<Text> { tab.texts(css(".tally dd")) }

pub fn enter(tab: BrowserTab, field: Str, text: Str) {
  tab.type(field, text)
  tab.press("enter")
}

pub fn agree_to_start_over(tab: BrowserTab) {
  tab.click("Start over")
  tab.click("Yes, start over")
}
