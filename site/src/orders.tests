import test_tabs { BrowserTab, css, open_tab }
import ./by_hand
import ./fleet { Boat }
import ./helpers { cast_off_on_orders, cautions_shown, enter, select_tow }
import ./passage
import ./plan { Plan }
import ./remarks { remarks_on }
import ./samples { crowded_plan, sample_plan, show_plan, varied_plan }

with test_tabs

test "the orders have the load, and a line for each place with its waits" {
  tab = open_tab("/")
  select_tow(tab, "Big Otter")
  tab.click("Captain’s orders")
  expect tab.has_text(css(".charge"), "take 8,220 t of wheat from Harlan Elevator to Port Ansel")
  expect tab.texts(css(".particulars dd")) == ["Tue 14:00", "8.5 ft", "9.0 ft", "14 min a mile"]
  expect tab.texts(css(".stowage li"))[3..5] == ["Rake 1,380 t, 8.5 ft", "Standard 900 t, 8.1 ft"]
  expect tab.texts(css("dialog tbody tr > :nth-child(3)"))[..3]
    == ["Tue 09:20", "Tue 19:08", "Wed 00:16"]
  lines = tab.texts(css("dialog td.wrap"))
  expect lines[..4] == [
    "Load, and cast off Tue 14:00.",
    "Expect 11.2 ft of water, 2.2 ft to spare.",
    "Wait 30 min for Cora Lee. Lock in two parts, out Wed 04:46.",
    "Pass.",
  ]
  expect tab.has_text(css(".basis"), "from Monday on: 6.2 ft, 5.6 ft, 4.8 ft")
  expect tab.has_text(css(".basis"), "1.6 ft. After that there’s no forecast")
  expect lines[10..] == ["Unload by Fri 15:10."]
  expect not tab.is_visible("Do not sail on these orders.")
}

test "the form and the orders say what's assumed once the forecast ends" {
  (last_reading, assumed) = each(
    ("1.6", "the gauge is taken to go on falling 0.5 ft a day, until it reads zero."),
    ("2.1", "the gauge is taken to hold steady at 2.1 ft."),
    ("3.0", "the gauge is taken to hold steady at 3.0 ft."),
  )
  tab = open_tab("/")
  enter(tab, "Gauge on next Mon", last_reading)
  expect tab.has_text(css(".assumed"), "after Sunday, {assumed}")
  tab.click("Captain’s orders")
  expect tab.has_text(css(".basis"), "there’s no forecast, and {assumed}")
}

test "the orders give the real time of casting off, when the berth is busy" {
  tab = open_tab("/")
  select_tow(tab, "Ada Mae")
  tab.type("Day of departure", "Tuesday")
  select_tow(tab, "Big Otter")
  expect cast_off_on_orders(tab) == "Tue 14:40"
}

test "orders that would put a tow aground say not to sail" {
  tab = open_tab("/")
  tab.click("Captain’s orders")
  expect tab.is_visible("Do not sail on these orders.")
  expect tab.texts(css("dialog td.wrap"))[1] == "AGROUND: 9.3 ft of water, 0.2 ft short."
}

fn told_of_blockage(tab: BrowserTab) -> List<Boat> {
  Boat.all.filter(boat => {
    select_tow(tab, boat.title)
    cautions_shown(tab).any(line => line.contains("block the channel"))
  })
}

test "a captain is told of a tow aground ahead, after the tow's own troubles, and may still sail" {
  tab = open_tab("/")
  select_tow(tab, "Fair Dealer")
  expect cautions_shown(tab) == [
    "Egret would ground at Hogback Shoal Fri 20:18, and may block the channel.",
    "Egret would ground at Deacon Flats Sat 08:38, and may block the channel.",
  ]

  select_tow(tab, "Dutchman")
  expect cautions_shown(tab) == [
    "Dutchman is unloaded at Marlow Landing Fri 22:04, 4 h 4 min after she’s due.",
    "Egret would ground at Crow Crossing Fri 03:12, and may block the channel.",
  ]
}

test "only those who come after a grounding are told, and only while it stands" {
  set_time_limit(120s)
  tab = open_tab("/")
  expect told_of_blockage(tab) == [Boat.dutchman, :fair_dealer]
  select_tow(tab, "Egret")
  tab.click("Heaviest load")
  tab.click("Load 6,700 t for Thu 22:00")
  expect told_of_blockage(tab) == []
  tab.click("Undo")
  expect told_of_blockage(tab) == [Boat.dutchman, :fair_dealer]
}

test "a tow aground ahead goes on paper too" {
  tab = open_tab("/")
  select_tow(tab, "Fair Dealer")
  tab.click("Captain’s orders")
  tab.set_printing(true)
  expect tab.is_visible("Egret would ground at Deacon Flats Sat 08:38, and may block the channel.")
}

type FakePrinter {}

FakePrinter is Printer {
  fn print(self) {}
}

test "Print asks for one printing, and leaves the orders up for it" with Printer = FakePrinter {} {
  tab = open_tab("/")
  tab.click("Captain’s orders")
  expect Printer.print.calls.size == 0
  tab.click("Print")
  expect Printer.print.calls.size == 1 and tab.is_visible("Sailing orders: M/V Egret")
  tab.click("Close")
  expect Printer.print.calls.size == 1
}

test "only the orders go on paper" {
  tab = open_tab("/")
  tab.click("Captain’s orders")
  expect tab.is_visible("Print")
  tab.click("Print")
  tab.set_printing(true)
  expect tab.is_visible("Sailing orders: M/V Egret") and tab.is_visible(css(".cautions"))
  expect not tab.is_visible("Print") and not tab.is_visible(css("#chart"))
}

test "on a phone, each order has the itinerary's full width, under its place, mile and time" {
  tab = open_tab("/")
  tab.resize(each(320, 390), 800)
  tab.click("Captain’s orders")
  width = tab.bounding_box(css("dialog table")).width
  rows = tab.bounding_boxes(css("dialog tbody tr > *")).chunks(4).list()
  expect rows.size == 8
  for cells in rows {
    expect cells[3].width == width and cells[..3].all(it => it.y + it.height <= cells[3].y)
  }

  for box in ["html", "dialog", "dialog .ruled"] { expect not tab.overflows_horizontally(css(box)) }
}

test "on paper, each order stays beside its place, mile and time" {
  tab = open_tab("/")
  tab.resize(720, 1000)
  tab.click("Captain’s orders")
  tab.set_printing(true)
  rows = tab.bounding_boxes(css("dialog tbody tr > *")).chunks(4).list()
  expect rows.size == 8 and rows.all(cells => cells.all(it => it.y == cells[0].y))
}

fn expect_whole_itinerary(tab: BrowserTab) {
  last_row = tab.bounding_box(css("dialog tbody tr:last-child"))
  expect last_row.y + last_row.height <= tab.bounding_box(css(".basis")).y
}

// A box that's cut to the page would print only what fits on the first.
test "long orders run on past a page, with nothing cut off" {
  tab = open_tab("/")
  tab.resize(720, 1000)
  show_plan(tab, crowded_plan(9000))
  tab.focus("Departure of Fair Dealer (3)")
  tab.click("Captain’s orders")
  expect_whole_itinerary(tab)
  tab.set_printing(true)
  expect_whole_itinerary(tab)
  (slip, last) = (tab.bounding_box(css("dialog")), tab.bounding_box(css(".signatures")))
  expect tab.count(css("dialog tbody tr")) == 22 and slip.height > 1500.0
  expect last.y + last.height <= slip.y + slip.height
}

test "each tow's orders have its own figures, in generated plans" {
  set_time_limit(960s)
  tab = open_tab("/")
  for seed, plan in List.filled_by(24, sample_plan) + List.filled_by(16, varied_plan) {
    trip = seed % plan.tows.size
    show_plan(tab, plan)
    tab.focus("Departure of {plan.name_of(trip)}")
    tab.click("Captain’s orders")
    expect_stowage(tab, plan, trip)
    expect_itinerary(tab, plan, trip)
    tab.click("Close")
  }
}

fn expect_stowage(tab: BrowserTab, plan: Plan, trip: Int) {
  (boat, barges) = (plan.tow(trip).boat, plan.tow(trip).barges)
  booking = plan.booking_of(trip)
  tons = barges.sum(barge => barge.tons)
  needed = by_hand.water_needed(plan, trip)
  casts_off = passage.voyages(plan)[trip].loading().leaves
  pace = tons / 1000 + if booking.to.mile > booking.from.mile { 12 } else { 6 }

  lies_at = if plan.follows(trip) { plan.booking_of(trip - 1).to } else { booking.from }
  run = if lies_at == booking.from { "" } else { "run empty from {lies_at.title}, then " }
  expect tab.has_text(css(".charge"), "Capt. {boat.captain}: {run}take {tonnage(tons)} of")
  expect tab.texts(css(".particulars dd"))
    == [day_and_time(casts_off), feet(needed - 5), feet(needed), "{pace} min a mile"]
  expect tab.texts(css(".stowage li"))
    == barges.map(it => "{it.hull.title} {tonnage(it.tons)}, {feet(by_hand.draft(it))}")
}

fn expect_itinerary(tab: BrowserTab, plan: Plan, trip: Int) {
  voyages = passage.voyages(plan)
  lines = itinerary.entries(plan, voyages, trip)
  expect tab.texts(css("dialog tbody tr > *"))
    == lines.flat_map(line => [line.place, "{line.mile}", line.time, line.order])
  expect tab.texts(css(".cautions p"))
    == remarks_on(plan, voyages).filter(it => it.trip() == trip).map(it => it.sentence(plan))
      + by_hand.cautions(plan, voyages, trip)
  expect tab.is_visible("Do not sail on these orders.")
    == lines.any(line => line.order.starts_with("AGROUND"))
}
