import test_tabs { BrowserTab, css, open_tab, role }
import ./bookings { Booking }
import ./helpers {
  book_sand, open_touch_screen, remarks_shown, save_booking, select_tow, selected_on_chart, tally,
  unloaded,
}
import ./plan { first_draft }
import ./samples { saved_plan, show_plan }

with test_tabs

fn cargoes(tab: BrowserTab) -> List<Text> { tab.texts(css(".bookings tbody tr > :first-child")) }

test "a booking adds up its tows, and is unloaded when the last of them is" {
  tab = open_tab("/")
  expect tab.texts(css(".bookings tbody tr:first-child > *"))[3..]
    == ["Ada Mae and Big Otter", "15,500 t", "500 t", "16,000 t", "Sat 00:00", "Fri 15:10"]
  expect tab.texts(css(".bookings .trouble")) == ["500 t", "Fri 22:04"]
}

test "a new booking is all ashore with no tow, and is one step of Undo" {
  tab = open_tab("/")
  book_sand(tab)
  expect tally(tab) == ["39,900 t", "6,500 t", "46,400 t"]
  expect remarks_shown(tab)[6..] == ["6,000 t of sand is still at Kettle Quarry, with no tow."]
  expect tab.texts(css(".bookings tbody tr:last-child > *"))[2..]
    == ["Kettle Quarry to Port Ansel", "No tow", "0 t", "6,000 t", "6,000 t", "Sun 00:00", "–"]
  tab.click(css(".remarks li:last-child button"))
  expect tab.is_focused(css("#bookings"))
  tab.click("Undo")
  expect saved_plan(tab) == first_draft() and tab.is_disabled("Undo")
}

test "a booking that's refused says why, changes nothing and leaves nothing to undo" {
  set_time_limit(120s)
  tab = open_tab("/")
  tab.click("Change the booking Wheat")
  save_booking(tab, [("Tons booked", "15499")])
  expect tab.texts(role(:alert)) == ["15,500 t are already loaded, so book at least that many."]
  tab.press("escape")

  whole_tons = "Enter whole tons, from 1 to 50,000."
  for (field, text, reason) in [
    ("Name", "CORN", "There’s already a booking named “Corn”."),
    ("Name", " ", "Enter a name of 1 to 20 characters."),
    ("Name", "123456789012345678901", "Enter a name of 1 to 20 characters."),
    ("From", "Port Ansel", "Choose two different docks."),
    ("Tons booked", "0", whole_tons),
    ("Tons booked", "50001", whole_tons),
    ("Tons booked", "1.5", whole_tons),
    ("Tons booked", "lots", whole_tons),
    ("Tons booked", "", whole_tons),
  ] {
    tab.click("New booking")
    save_booking(tab, [
      ("Name", "salt"),
      ("Tons booked", "10"),
      ("To", "Port Ansel"),
      (field, text),
    ])
    expect tab.texts(role(:alert)) == [reason]
    tab.click("Close")
  }

  expect saved_plan(tab) is none
    and tab.is_disabled("Undo")
    and tab.count(css(".refusals span")) == 0
}

test "changing two bookings and removing a trip leaves the remarks that they should" {
  tab = open_tab("/")
  tab.click("Change the booking Wheat")
  save_booking(tab, [("Tons booked", "15500")])
  tab.click("Change the booking Barley")
  save_booking(tab, [("Time due", "22:30")])
  expect remarks_shown(tab).map(it => it.starts_with("Egret")) == List.filled(4, true)

  select_tow(tab, "Fair Dealer")
  tab.click("Remove the trip Fair Dealer")
  select_tow(tab, "Egret")
  expect unloaded(tab) == "Sat 18:02" and tab.texts(css(".figures dd"))[2] == "0 min"
  expect remarks_shown(tab).last()
    == "5,600 t of pea gravel is still at Kettle Quarry, with no tow."
}

test "the keyboard renames a booking, and comes back to where it was" {
  tab = open_tab("/")
  tab.press_in("Change the booking Corn", "enter")
  expect tab.is_focused("Name") and tab.value("Tons booked") == "7400"
  tab.type("Name", "Maize")
  tab.press("enter")
  expect cargoes(tab)[3] == "Maize" and tab.is_focused("Change the booking Maize")
  expect tab.texts(css(".pile")) == ["0 t of maize ashore"]
  tab.press("ctrl+z")
  expect saved_plan(tab) == first_draft()
}

test "a thirteenth booking is refused with the reason" {
  var plan = first_draft()
  for i in 0..7 {
    _ = plan.book(Booking { ..plan.booking(0), name: "Lot {i}" })
  }

  tab = open_tab("/")
  show_plan(tab, plan)
  tab.click("New booking")
  expect tab.is_visible("The sheet holds at most 12 bookings. Cancel one to make room.")
  expect cargoes(tab).size == 12 and tab.count(css("dialog")) == 0
}

test "with every booking cancelled there are no trips, and the sheet can be filled again" {
  tab = open_tab("/")
  for name in cargoes(tab) { tab.click("Cancel the booking {name}") }
  tab.reload()
  expect tally(tab) == ["0 t", "0 t", "0 t"] and tab.count(css(".track")) == 0
  expect tab.is_visible("Nothing is booked.") and not tab.is_visible("Add trip")
  book_sand(tab)
  tab.click("Add trip")
  expect selected_on_chart(tab) == ["Egret"]
}

test "a slip closes if another tab changes or cancels its booking, and no sooner" {
  (tab, other) = (open_tab("/"), open_tab("/"))
  tab.click("Change the booking Corn")
  book_sand(other)
  expect tab.is_visible("Save booking")
  if each(false, true) {
    other.click("Cancel the booking Corn")
  } else {
    other.click("Change the booking Corn")
    save_booking(other, [("Tons booked", "9000")])
  }

  expect not tab.is_visible("Save booking") and tally(tab) == tally(other)
}

test "on a touch screen each booking shows its pencil and its whole ×, which cancels it at a tap" {
  tab = open_touch_screen(width: each(360, 390, 1400))
  expect tab.count(css(".bookings td button")) == 10
  expect not tab.overflows_horizontally(css(".bookings td:has(button)"))
  tab.tap("Cancel the booking Wheat")
  expect tally(tab) == ["24,400 t", "0 t", "24,400 t"]
  tab.tap("Undo")
  expect saved_plan(tab) == first_draft()
}
