// Steps and questions that several files of page tests share.
import test_tabs { BrowserTab, css, open_blank_tab, open_tab, role }

// Without a width, it's a phone.
pub fn open_touch_screen(width: Int = 390) -> BrowserTab {
  tab = open_blank_tab()
  tab.add_touch_screen()
  tab.resize(width, 800)
  tab.visit("/")
  tab
}

// Scrolls the page until the target is halfway down the window.
pub fn scroll_to(tab: BrowserTab, target: Str) {
  tab.scroll_by(css("html"), 0.0, tab.bounding_box(target).y - 400.0)
}

pub fn departure_of(tab: BrowserTab, boat: Str) -> Text? {
  tab.attribute("Departure of {boat}", "aria-valuetext")
}

pub fn remarks_shown(tab: BrowserTab) -> List<Text> { tab.texts(css(".remarks li .typed")) }

pub fn select_tow(tab: BrowserTab, boat: Str) { tab.click(role(:tab, boat)) }

pub fn move_tow(tab: BrowserTab, boat: Str, weekday: Str, time: Str) {
  select_tow(tab, boat)
  tab.type("Day of departure", weekday)
  tab.type("Time of departure", time)
}

// The tons loaded, ashore and booked.
pub fn tally(tab: BrowserTab) -> List<Text> { tab.texts(css(".tally dd")) }

pub fn enter(tab: BrowserTab, field: Str, text: Str) {
  tab.type(field, text)
  tab.press("enter")
}

pub fn agree_to_start_over(tab: BrowserTab) {
  tab.click("Start over")
  tab.click("Yes, start over")
}

// The new trip is left selected.
pub fn give_trip(tab: BrowserTab, boat: Str, booking: Str) {
  select_tow(tab, boat)
  tab.type("Booking for the new trip", booking)
  tab.click("Add trip")
}

pub fn hand_to(tab: BrowserTab, boat: Str) {
  tab.type("Hand to", boat)
  tab.click("Hand over")
}

// Chooses one of the selected boat's trips, counting from 1.
pub fn select_trip(tab: BrowserTab, number: Int) {
  tab.click(css(".trips li:nth-child({number}) .choice"))
}

pub fn trips_shown(tab: BrowserTab) -> List<Text> { tab.texts(css(".trips .choice")) }

// The selected trip's row in its boat's list, with its name, its booking and its departure.
pub fn selected_in_list(tab: BrowserTab) -> List<Text> {
  tab.texts(css(`.trips .choice[aria-pressed="true"]`))
}

// The name on the line that's drawn as selected.
pub fn selected_on_chart(tab: BrowserTab) -> List<Text> { tab.texts(css(".tow.selected")) }

pub fn unloaded(tab: BrowserTab) -> Text { tab.texts(css(".figures dd"))[3] }

// Opens the selected tow's orders, reads some part of them, and closes them again.
fn read_orders(tab: BrowserTab, selector: Str) -> List<Text> {
  tab.click("Captain’s orders")
  texts = tab.texts(css(selector))
  tab.click("Close")
  texts
}

// Each line of the itinerary, as its place, its time and its order.
pub fn itinerary(tab: BrowserTab) -> List<Text> {
  cells = read_orders(tab, "dialog tbody tr > *")
  cells.chunks(4).map(row => "{row[0]} {row[2]} {row[3]}")
}

// These start with "Do not sail on these orders." if the orders say that.
pub fn cautions_shown(tab: BrowserTab) -> List<Text> { read_orders(tab, ".cautions > *") }

pub fn cast_off_on_orders(tab: BrowserTab) -> Text { read_orders(tab, ".particulars dd")[0] }

// Fills in some fields of the booking's slip that's open, and saves it.
pub fn save_booking(tab: BrowserTab, entries: [(Str, Str)]) {
  for (field, text) in entries { tab.type(field, text) }
  tab.click("Save booking")
}

pub fn book_sand(tab: BrowserTab) {
  tab.click("New booking")
  save_booking(tab, [
    ("Name", "sand"), ("Tons booked", "6,000"), ("From", "Kettle Quarry"), ("To", "Port Ansel"),
    ("Day due", "Sun"), ("Time due", "00:00"),
  ])
}

// All of the sand is on Ada Mae (2), which is left selected.
pub fn open_with_sand() -> BrowserTab {
  tab = open_tab("/")
  book_sand(tab)
  give_trip(tab, "Ada Mae", "sand")
  tab.click("Heaviest load")
  tab.click("Load 6,000 t for Fri 00:30")
  tab
}
