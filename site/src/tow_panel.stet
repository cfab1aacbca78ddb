// The panel beside the chart, where a boat is given her trips, and each is made up and loaded.
import icons { Icon }
import widgets/tabs
import ./barge_list { BargeList }
import ./cross_section { CrossSection }
import ./desk
import ./fleet { Boat }
import ./offer_dialog { OfferDialog }
import ./orders { Orders }
import ./scroller
import ./selection
import ./shifting { Shifting }
import ./tow { departure_step }
import ./trip_list { HandOver, TripList }
import ./trips { earliest_departure }
import ./units { Weekday, at, day, day_and_time, duration, feet, time_of_day, tonnage }

pub view TowPanel() {
  boat = selection.boat

  <aside class="ink-{boat.name}" aria-label="Selected tow">
    <tabs.Tabs
      id="tows"
      aria-label="Tows"
      items={Boat.all}
      selected={boat}
      on.select={choose(value)}
    >
      view label(choice) {
        // The tabs don't report a press on the one that's already selected.
        <span
          class="tab-name ink-{choice.name}"
          role="presentation"
          on.click={if choice == boat { choose(choice) }}
        >
          {choice.title}
        </span>
      }
    </tabs.Tabs>
    <tabs.Panel id="tows">
      <TripList boat={boat} key={boat}/>
      match selection.trip {
        some(trip) => <Trip trip={trip} key={desk.current.tow(trip).identity()}/>
        none => <Idle boat={boat} key={boat}/>
      }
    </tabs.Panel>
  </aside>
}

fn choose(boat: Boat) {
  selection.select_boat(boat)
  scroller.show_departure()
}

view Trip(trip: Int) {
  booking = desk.current.booking_of(trip)

  <div class="parts">
    <div class="half">
      <hgroup>
        <h2>"M/V {desk.current.name_of(trip)}"</h2>
        <p>
          "{booking.name}, {booking.from.title} to {booking.to.title}, due {day_and_time(booking.due)}"
        </p>
      </hgroup>
      <Departure trip={trip}/>
      <HandOver trip={trip} key={selection.boat}/>
      <Figures trip={trip}/>
      <Questions trip={trip}/>
      <CrossSection trip={trip}/>
    </div>
    <div class="half">
      <BargeList boat={selection.boat} trip={trip}/>
      // Its choices of barges go by the trips' places, so it starts afresh when those change.
      <Shifting trip={trip} key={desk.current.tows.map(tow => (tow.boat, tow.identity()))}/>
    </div>
  </div>
}

view Idle(boat: Boat) {
  <div class="parts">
    <hgroup>
      <h2>"M/V {boat.title}"</h2>
      <p>"She has no trip, and keeps her barges. She’s ready {day_and_time(boat.ready)}."</p>
    </hgroup>
    <BargeList boat={boat} trip={none}/>
  </div>
}

view Departure(trip: Int) {
  (boat, departure) = (desk.current.tow(trip).boat, desk.current.tow(trip).departure)
  weekday = Weekday.all[departure / day]
  minutes = departure % day

  <div class="line">
    "Departs"
    <select
      aria-label="Day of departure"
      value={weekday}
      on.change={desk.change(plan => plan.depart(trip, at(value, 0) + minutes))}
    >
      for choice in Weekday.all {
        <option value={choice.name} disabled={at(choice, 24) <= boat.ready}>{choice.long}</option>
      }
    </select>
    <select
      aria-label="Time of departure"
      value={minutes}
      on.change={desk.change(plan => plan.depart(trip, at(weekday, 0) + value))}
    >
      for choice in 0..day by departure_step {
        <option value="{choice}" disabled={at(weekday, 0) + choice < boat.ready}>
          {time_of_day(choice)}
        </option>
      }
    </select>
    <span class="hint">"ready {day_and_time(earliest_departure(desk.current, trip))}"</span>
  </div>
}

view Figures(trip: Int) {
  (tow, voyage) = (desk.current.tow(trip), desk.voyages[trip])
  unloaded = voyage.unloaded()

  <dl class="figures boxes">
    <div><dt>"Aboard"</dt><dd>{tonnage(tow.tons())}</dd></div>
    <div><dt>"Needs"</dt><dd>{feet(tow.water_needed())}</dd></div>
    <div><dt>"Waits"</dt><dd>{duration(voyage.waiting())}</dd></div>
    <div>
      <dt>"Unloaded"</dt>
      <dd class.trouble={unloaded > desk.current.booking_of(trip).due}>{day_and_time(unloaded)}</dd>
    </div>
  </dl>
}

view Questions(trip: Int) {
  var shows_offers = false
  var shows_orders = false

  <div class="questions">
    <button class="primary" on.click={@shows_offers = true}>
      <Icon name={icons.weight}/>"Heaviest load"
    </button>
    <button on.click={@shows_orders = true}><Icon name={icons.printer}/>"Captain’s orders"</button>
  </div>
  if @shows_orders { <Orders trip={trip} on.close={@shows_orders = false}/> }
  if @shows_offers {
    <OfferDialog trip={trip} on.close={@shows_offers = false}/>
  }
}
