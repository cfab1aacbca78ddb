// The selected boat's trips, to choose from, add to, remove and hand over.
import icons { Icon }
import widgets/toasts
import ./bookings { BookingId }
import ./desk
import ./fleet { Boat }
import ./plan { most_trips }
import ./scroller
import ./selection
import ./trips { add_trip }
import ./units { day_and_time, tonnage }

pub view TripList(boat: Boat) {
  <section class="trips" aria-label="Trips of {boat.title}" tabindex="-1">
    <ol>
      for trip in desk.current.trips_of(boat) key desk.current.tow(trip).identity() {
        <TripRow trip={trip}/>
      }
    </ol>
    if not desk.current.can_add_trip(boat) {
      <p class="hint">"A boat makes at most {most_trips} trips."</p>
    } else if desk.current.bookings.keys().first() is some(first) {
      <NewTrip boat={boat} first={first}/>
    } else {
      <p class="hint">"Nothing is booked. Add a booking below, and then give it a trip."</p>
    }
  </section>
}

view TripRow(trip: Int) {
  name = desk.current.name_of(trip)

  <li>
    <button
      id="trip-{trip}"
      class="plain choice typed"
      aria-pressed={selection.trip == trip}
      on.click={choose(trip)}
    >
      <b>{name}</b>
      " "
      <span class="cargo">{desk.current.booking_of(trip).name}</span>
      " "
      <span>{day_and_time(desk.current.tow(trip).departure)}</span>
    </button>
    <button
      class="ghost icon small"
      aria-label="Remove the trip {name}"
      on.click={desk.change(plan => plan.remove_trip(trip))}
    >
      <Icon name={icons.x}/>
    </button>
  </li>
}

view NewTrip(boat: Boat, first: BookingId) {
  var choice = first

  // The chosen booking may have been cancelled since.
  live id = if desk.current.bookings.has(@choice) { @choice } else { first }

  <form class="line" aria-label="New trip" on.submit={add(boat, @id)}>
    "New trip for"
    <select aria-label="Booking for the new trip" value={@id} on.change={@choice = value}>
      for id, booking in desk.current.bookings key id {
        <option value="{id}">{booking.name}</option>
      }
    </select>
    <button class="small">"Add trip"</button>
  </form>
}

// No boat is chosen at first, so a second press can't pass the trip on again.
pub view HandOver(trip: Int) {
  var choice: Boat? = none

  // The chosen boat may have been given a third trip since.
  live taker: Boat? = if @choice is some(boat) and desk.current.can_add_trip(boat) {
    boat
  } else {
    none
  }

  <form
    class="line"
    aria-label="Hand over the trip"
    on.submit={hand_over(trip, @taker else return)}
  >
    "Hand to"
    <select aria-label="Hand to" value={@taker} on.change={@choice = value}>
      <option value="" disabled hidden>"Choose a boat"</option>
      for boat in Boat.all.filter(boat => boat != desk.current.tow(trip).boat) {
        <option value={boat.name} disabled={not desk.current.can_add_trip(boat)}>
          {boat.title}
        </option>
      }
    </select>
    <button class="small" disabled={@taker is none}>"Hand over"</button>
  </form>
}

fn choose(trip: Int) {
  selection.select(trip)
  scroller.show_departure()
}

fn add(boat: Boat, id: BookingId) {
  desk.change(plan => add_trip(edit plan, boat, id))
  added = desk.current.trips_of(boat).last() else panic("she has just been given a trip")
  choose(added)
  Window.focus("trip-{added}")
}

fn hand_over(trip: Int, boat: Boat) {
  tons = desk.current.tow(trip).tons()
  desk.change(plan => _ = plan.hand_over(trip, boat))
  handed = selection.trip else panic("the trip stays selected")
  choose(handed)
  Window.focus("trip-{handed}")
  aboard = desk.current.tow(handed).tons()
  if aboard == tons { return }
  left = "{tonnage(tons - aboard)} of {desk.current.booking_of(handed).cargo()}"
  toasts.show("{boat.title}’s barges hold only {tonnage(aboard)}, so {left} goes ashore.")
}
