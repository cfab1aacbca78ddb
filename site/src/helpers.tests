// Steps and questions that several files of page tests share.
import test_tabs { BrowserTab, css }

pub fn departure_of(tab: BrowserTab, boat: Str) -> Text? {
  tab.attribute("Departure of {boat}", "aria-valuetext")
}

pub fn remarks_shown(tab: BrowserTab) -> List<Text> { tab.texts(css(".remarks li .typed")) }
