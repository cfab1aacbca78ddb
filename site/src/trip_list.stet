// The selected boat's trips, to choose from, add to and remove.
import icons { Icon }
import ./bookings { BookingId }
import ./desk
import ./fleet { Boat }
import ./plan { most_trips }
import ./scroller
import ./trips { add_trip }
import ./units { day_and_time }

pub view TripList(boat: Boat) {
  <section class="trips" aria-label="Trips of {boat.title}" tabindex="-1">
    <ol>
      for trip in desk.current.trips_of(boat) key desk.current.tow(trip).identity() {
        <TripRow trip={trip}/>
      }
    </ol>
    if not desk.current.can_add_trip(boat) {
      <p class="hint">"A boat makes at most {most_trips} trips."</p>
    } else if desk.current.bookings.keys().first() is some(first) {
      <NewTrip boat={boat} first={first}/>
    } else {
      <p class="hint">"Nothing is booked. Add a booking below, and then give it a trip."</p>
    }
  </section>
}

view TripRow(trip: Int) {
  name = desk.current.name_of(trip)

  <li>
    <button
      id="trip-{trip}"
      class="plain choice typed"
      aria-pressed={desk.selected == trip}
      on.click={choose(trip)}
    >
      <b>{name}</b>
      " "
      <span class="cargo">{desk.current.booking_of(trip).name}</span>
      " "
      <span>{day_and_time(desk.current.tow(trip).departure)}</span>
    </button>
    <button
      class="ghost icon small"
      aria-label="Remove the trip {name}"
      on.click={desk.change(plan => plan.remove_trip(trip))}
    >
      <Icon name={icons.x}/>
    </button>
  </li>
}

view NewTrip(boat: Boat, first: BookingId) {
  var choice = first

  // The chosen booking may have been cancelled since.
  live id = if desk.current.bookings.has(@choice) { @choice } else { first }

  <form class="line" aria-label="New trip" on.submit={add(boat, @id)}>
    "New trip for"
    <select aria-label="Booking for the new trip" value={@id} on.change={@choice = value}>
      for id, booking in desk.current.bookings key id {
        <option value="{id}">{booking.name}</option>
      }
    </select>
    <button class="small">"Add trip"</button>
  </form>
}

fn choose(trip: Int) {
  desk.select(trip)
  scroller.show_departure()
}

fn add(boat: Boat, id: BookingId) {
  desk.change(plan => add_trip(edit plan, boat, id))
  added = desk.current.trips_of(boat).last() else panic("she has just been given a trip")
  choose(added)
  Window.focus("trip-{added}")
}
