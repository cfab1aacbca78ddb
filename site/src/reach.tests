import random { Rng }
import test_tabs { BoundingBox, BrowserTab, css, open_tab }
import ./helpers {
  departure_of, move_tow, save_booking, select_tow, select_trip, selected_on_chart,
}
import ./pointing { Pointer, drag, move_to, on_chart }
import ./samples { saved_plan, show_plan, varied_plan }

with test_tabs

fn open_desk() -> BrowserTab {
  tab = open_tab("/")
  tab.resize(1400, 1000)
  tab
}

// These two are 8 units apart, just above Lock 1.
const egret_at_mile_62 = on_chart(740.8, 340.8)
const fair_dealer_at_mile_62 = on_chart(748.7, 340.8)

test "the selected tow's line is hers, though Fair Dealer's runs beside it" {
  tab = open_desk()
  red_dot_at_deacon_flats = on_chart(785.2, 395.2)
  start = each(egret_at_mile_62, red_dot_at_deacon_flats)
  drag(tab, start, [start.hours_later(-24.0)], by: each(Pointer.mouse, :finger))
  expect departure_of(tab, "Egret") == "Wed 22:00" and selected_on_chart(tab) == ["Egret"]
  expect departure_of(tab, "Fair Dealer") == "Fri 18:00"
}

test "the tow that a press would take is shaded under the mouse" {
  tab = open_desk()
  for (spot, shaded) in [
    (egret_at_mile_62, "Egret"),
    (fair_dealer_at_mile_62, "Fair Dealer"),
    (on_chart(900.0, 340.8), ""),
  ] {
    move_to(tab, spot)
    expect tab.texts(css(".tow.hovered")).join(", ") == shaded
  }
}

test "Fair Dealer's own line is hers, beside the selected tow's" {
  tab = open_desk()
  start = fair_dealer_at_mile_62
  drag(tab, start, [start.hours_later(6.0)], by: each(Pointer.mouse, :finger))
  expect departure_of(tab, "Fair Dealer") == "Sat 00:00"
    and selected_on_chart(tab) == ["Fair Dealer"]
  expect departure_of(tab, "Egret") == "Thu 22:00"
}

test "of two dots in one place, it's the selected tow's that's dragged, and the keys go on with her" {
  tab = open_desk()
  move_tow(tab, "Ada Mae", "Tuesday", "14:00")
  both_dots = on_chart(332.0, 56.0)
  drag(tab, both_dots, [both_dots.hours_later(6.0)], by: each(Pointer.mouse, :finger))
  expect departure_of(tab, "Ada Mae") == "Tue 20:00"
  tab.press("right")
  expect departure_of(tab, "Ada Mae") == "Tue 20:30"
  expect departure_of(tab, "Big Otter") == "Tue 14:00"
}

test "a press takes the line that it was on, though it enters a load that moves that line away" {
  tab = open_desk()
  tab.type("Tons in barge 1", "0")
  start = egret_at_mile_62
  drag(tab, start, [start.hours_later(-24.0)], by: each(Pointer.mouse, :finger))
  expect departure_of(tab, "Egret") == "Wed 22:00" and tab.value("Tons in barge 1") == "0"
  expect departure_of(tab, "Fair Dealer") == "Fri 18:00"
}

test "a name takes its own tow, even where the selected tow's line runs through it" {
  tab = open_desk()

  // Dutchman then passes through Egret's name, on her way up to Harlan.
  tab.click("Change the booking Barley")
  save_booking(tab, [("To", "Harlan Elevator")])
  move_tow(tab, "Dutchman", "Wednesday", "01:00")
  egrets_name = on_chart(643.7, 150.0)
  drag(tab, egrets_name, [egrets_name.hours_later(6.0)], by: each(Pointer.mouse, :finger))
  expect departure_of(tab, "Egret") == "Fri 04:00" and departure_of(tab, "Dutchman") == "Wed 01:00"
}

// Points a quarter of a unit apart, all along a tow's line as the page draws it, and then its dot.
fn traced(tab: BrowserTab, name: Str) -> List<(F64, F64)> {
  tow = ".tow[aria-label=\"Departure of {name}\"]"
  corners = tab.attribute(css("{tow} .reach"), "points") else panic("each tow has a line")
  var points = List<(F64, F64)>()
  for corner in corners.words() {
    (x, y) = (figure(corner.cut(',').0), figure(corner.cut(',').1))
    (last_x, last_y) = points.last() else (x, y)
    steps = 1 + (4.0 * apart((x, y), (last_x, last_y))).to_int_clamped(0, 100_000)
    for step in 1..=steps {
      part = F64(step) / F64(steps)
      points.push((last_x + part * (x - last_x), last_y + part * (y - last_y)))
    }
  }

  dot = css("{tow} .grip")
  points.push((figure(tab.attribute(dot, "cx")), figure(tab.attribute(dot, "cy"))))
  points
}

fn figure(text: Str?) -> F64 { text?.to_float() else panic("the drawing has only numbers") }

fn apart(one: (F64, F64), other: (F64, F64)) -> F64 {
  (across, down) = (one.0 - other.0, one.1 - other.1)
  (across * across + down * down).sqrt()
}

test "where lines crowd, a drag moves the nearest tow or the selected one close behind, and no other" {
  set_time_limit(300s)
  tab = open_tab("/")
  (width, pointer) = each((1400, Pointer.mouse), (900, Pointer.finger))
  tab.resize(width, 1000)
  var rng = random.new(width), by_nearness = 0, by_selection = 0
  for seed in 0..16 {
    plan = varied_plan(seed)
    if plan.tows.size < 2 { continue }
    show_plan(tab, plan)
    boat = plan.tow(rng.below(plan.tows.size)).boat
    (chosen, lines) =
      (plan.trips_of(boat)[0], plan.trips().map(it => traced(tab, plan.name_of(it))))
    select_tow(tab, boat.title)
    select_trip(tab, 1)
    (chart, names) = (tab.bounding_box(css("#chart")), tab.bounding_boxes(css(".tow .name")))
    pixels_a_unit = chart.width / 1000.0

    var presses = 0
    for _ in 0..200 {
      (x, y) = near(lines[chosen], edit rng)
      spot = BoundingBox {
        x: chart.x + x * pixels_a_unit - 1.0,
        y: chart.y + y * pixels_a_unit - 1.0,
        width: 2.0,
        height: 2.0,
      }

      if presses == 3 { break }
      if not (150.0 < x < 940.0) or names.any(name => name.overlaps(spot)) { continue }
      away = lines.map(line => line.map(point => apart(point, (x, y))).min() else panic("no line"))
      ranked = plan.trips().sorted_by(trip => (away[trip] * 100.0).to_int_clamped(0, 1_000_000))
      (nearest, next) = (ranked[0], ranked[1])
      behind = (away[chosen] - away[nearest]) * pixels_a_unit

      // Another tow is in reach too, and the answer doesn't hang on a fraction of a pixel.
      is_hers = behind < 1.7
      is_clear = is_hers or (behind > 2.3 and away[next] - away[nearest] > 0.3)
      if away[next] > 6.5 or not is_clear { continue }

      taken = if is_hers { chosen } else { nearest }
      var expected = copy plan
      expected.put_off(taken, 360)
      drag(tab, on_chart(x, y), [on_chart(x, y).hours_later(6.0)], by: pointer)
      expect selected_on_chart(tab) == [plan.name_of(taken)] and saved_plan(tab) == expected

      presses += 1
      if taken == nearest { by_nearness += 1 } else { by_selection += 1 }
      show_plan(tab, plan)
      select_tow(tab, boat.title)
      select_trip(tab, 1)
    }
  }

  expect by_nearness >= 10 and by_selection >= 2
}

// A point that's within reach of a line.
fn near(line: [(F64, F64)], edit rng: Rng) -> (F64, F64) {
  (x, y) = line[rng.below(line.size)]
  (x + 9.0 * rng.float() - 4.5, y + 9.0 * rng.float() - 4.5)
}
