// Long sessions at the page, held to a plain list of the plans that they pass through.
import random { Rng }
import test_tabs { BrowserTab, css, open_tab }
import ./barges { Hull }
import ./bookings { Booking }
import ./fleet { Boat }
import ./heaviest { heaviest_load }
import ./helpers {
  agree_to_start_over, departure_of, enter, give_trip, hand_to, remarks_shown, save_booking,
  select_tow, select_trip, tally,
}
import ./opening_week { ForecastToTry }
import ./passage
import ./plan { Hold, Plan, first_draft }
import ./pointing { drag, on_chart, on_gauge }
import ./remarks { remarks_on }
import ./samples { any_booking, saved_plan }
import ./scale { track, x_of, y_of }
import ./trips { add_trip }
import ./units { at, day, day_and_time, day_name, time_of_day, tonnage }

with test_tabs

type Change =
  | nudge
  | drag_tow
  | load
  | slide
  | add_barge
  | drop_barge
  | shift
  | trim
  | heaviest
  | type_reading
  | drag_reading
  | try_forecast
  | start_over
  | give_trip
  | remove_trip
  | hand_over
  | book
  | rebook
  | cancel_booking

test "a long mix of changes, Undo and Redo shows and saves each plan that it passes through" {
  set_time_limit(400s)
  tab = open_tab("/")
  var rng = random.new(each(0..3))
  var plans: List<Plan> = [first_draft()], place = 0
  var changes = Change.all.flat_map(change => List.filled(3, change))
  rng.shuffle(edit changes)
  for change in changes {
    var plan = copy plans[place]
    make(change, tab, edit plan, edit rng)
    if plan != plans[place] {
      place += 1
      plans.truncate(place)
      plans.push(plan)
    }

    expect_at(tab, plans, place)

    // The keys are used here, since they can be pressed when there's nothing to undo or redo.
    while rng.chance(0.5) {
      is_undo = rng.chance(0.5)
      tab.press_in("Start over", if is_undo { "ctrl+z" } else { "ctrl+shift+z" })
      place = (place + if is_undo { -1 } else { 1 }).clamp(0, plans.size - 1)
      expect_at(tab, plans, place)
    }
  }

  expect place >= 12
  for earlier in reverse 0..place {
    tab.click("Undo")
    expect_at(tab, plans, earlier)
  }

  for later in 1..plans.size {
    tab.click("Redo")
    expect_at(tab, plans, later)
  }
}

fn expect_at(tab: BrowserTab, plans: [Plan], place: Int) {
  plan = plans[place]
  voyages = passage.voyages(plan)
  loaded = plan.tows.sum(tow => tow.tons())
  booked = plan.bookings.values().sum(booking => booking.tons)
  expect (saved_plan(tab) else first_draft()) == plan
  expect tab.count(css(".track")) == plan.tows.size
  for trip, voyage in voyages {
    line = css(".tow[aria-label=\"Departure of {plan.name_of(trip)}\"] .track")
    expect tab.attribute(line, "points") == track(voyage.calls.filter(it => not it.is_empty_run))
  }

  expect remarks_shown(tab) == remarks_on(plan, voyages).map(remark => remark.sentence(plan))
  expect tally(tab) == [tonnage(loaded), tonnage(booked - loaded), tonnage(booked)]
  expect (tab.is_enabled("Undo"), tab.is_enabled("Redo")) == (place > 0, place < plans.size - 1)
}

// Makes the same change through the page's controls, and straight on the plan.
fn make(change: Change, tab: BrowserTab, edit plan: Plan, edit rng: Rng) {
  trip = rng.below(plan.tows.size)
  (name, id) = (plan.name_of(trip), plan.tow(trip).booking)
  boat = plan.tow(trip).boat
  barges = plan.tow(trip).barges.size
  hold = Hold { trip, position: rng.below(barges) }
  midnight = rng.below(8)
  select_tow(tab, boat.title)
  select_trip(tab, plan.trips_of(boat).count(it => it <= trip))
  match change {
    :nudge => {
      tab.press_in("Departure of {name}", "shift+right")
      plan.put_off(trip, 360)
    }
    :drag_tow => {
      dot = on_chart(x_of(plan.tow(trip).departure), y_of(plan.booking_of(trip).from))

      // A drag's two moves have to make one step.
      drag(tab, dot, [dot.hours_later(-2.0), dot.hours_later(-4.0)])
      plan.put_off(trip, -240)
    }
    :load => {
      tons = rng.below(2400)
      enter(tab, "Tons in barge {hold.position + 1}", "{tons}")
      plan.load(hold, tons)
    }
    :slide => {
      tab.press_in("Load barge {hold.position + 1}", "end")
      plan.load(hold, 9999)
    }
    :add_barge => {
      hull = Hull.all[rng.below(3)]
      if plan.can_add_barge(boat, hull) { tab.click("Add a {hull.name} barge") }
      plan.add_barge(boat, hull)
    }
    :drop_barge => {
      if barges > 1 { tab.click("Drop barge {hold.position + 1}") }
      plan.drop_barge(boat, hold.position)
    }
    :shift => if barges > 1 {
      tab.click("Shift")
      _ = plan.shift(Hold { trip, position: 0 }, Hold { trip, position: 1 }, 100)
    }
    :trim => {
      tab.click("Trim all level")
      plan.stow(trip, plan.tow(trip).tons())
    }
    :heaviest => {
      tab.click("Heaviest load")
      tab.click(css("dialog .primary"))
      plan.stow(trip, heaviest_load(plan, trip))
    }
    :type_reading => {
      whole_feet = rng.below(9)
      enter(tab, "Gauge on {day_name(midnight * day)}", "{whole_feet}")
      plan.set_reading(midnight, whole_feet * 10)
    }
    :drag_reading => {
      stage = plan.forecast.readings[midnight]
      reading = on_gauge(x_of(midnight * day), 90.0 - F64(stage))
      drag(tab, reading, [reading.moved(down: 3.5), reading.moved(down: 7.0)])
      plan.set_reading(midnight, max(stage - 7, 0))
    }
    :try_forecast => {
      choice = ForecastToTry.all[rng.below(3)]
      tab.click(choice.title)
      plan.set_forecast(choice.forecast())
    }
    :start_over => {
      agree_to_start_over(tab)
      plan = first_draft()
    }
    :give_trip => {
      chosen = plan.bookings.keys()[rng.below(plan.bookings.size)]
      if plan.can_add_trip(boat) { give_trip(tab, boat.title, plan.booking(chosen).name) }
      add_trip(edit plan, boat, chosen)
    }
    :remove_trip => if plan.tows.size > 1 {
      tab.click("Remove the trip {name}")
      plan.remove_trip(trip)
    }
    :hand_over => {
      taker = Boat.all[(Int(boat) + 1 + rng.below(5)) % 6]
      if plan.hand_over(trip, taker) is not none { hand_to(tab, taker.title) }
    }
    :book => {
      booking = any_booking(edit rng)
      _ = plan.book(booking) catch :name_taken(_) { return }
      tab.click("New booking")
      fill_in(tab, booking)
    }
    :rebook => {
      booking = Booking { ..any_booking(edit rng), tons: plan.loaded(id) + 1 + rng.below(900) }
      button = "Change the booking {plan.booking(id).name}"
      plan.rebook(id, booking) catch :name_taken(_) { return }
      tab.click(button)
      fill_in(tab, booking)
    }
    :cancel_booking => if plan.trips_for(id).size < plan.tows.size {
      tab.click("Cancel the booking {plan.booking(id).name}")
      plan.cancel_booking(id)
    }
  }
}

fn fill_in(tab: BrowserTab, booking: Booking) {
  (tons, due_day, due_time) = ("{booking.tons}", day_name(booking.due), time_of_day(booking.due))
  save_booking(tab, [
    ("Name", booking.name),
    ("Tons booked", tons),
    ("From", booking.from.title),
    ("To", booking.to.title),
    ("Day due", due_day),
    ("Time due", due_time),
  ])
}

test "after 1,001 changes, Undo goes back through the last 1,000" {
  set_time_limit(300s)
  tab = open_tab("/")
  tab.focus("Departure of Ada Mae")
  var departures: List<Int> = [at(:mon, 10)]
  for made in 0..1001 {
    is_later = made / 250 % 2 == 0
    tab.press(if is_later { "right" } else { "left" })
    departures.push(departures[made] + if is_later { 30 } else { -30 })
  }

  // Reading the page is slow, so it's the worksheet's own test that looks at every step.
  for hundreds in reverse 0..10 {
    for _ in 0..100 { tab.press("ctrl+z") }
    expect departure_of(tab, "Ada Mae") == day_and_time(departures[hundreds * 100 + 1])
  }

  expect tab.is_disabled("Undo")
}
