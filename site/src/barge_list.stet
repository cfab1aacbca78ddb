// The selected boat's barges, each with its load on the selected trip.
import icons { Icon }
import widgets/toasts
import ./barges { Hull }
import ./bookings { BookingId }
import ./desk
import ./fleet { Boat }
import ./gestures { Slider }
import ./plan { Hold }
import ./refusals { Figure }
import ./units { duration, feet, tonnage }
import ./voyage { chamber_barges, two_part_lockage, whole_lockage }

// An idle boat has no `trip`, and her barges have no loads to show.
pub view BargeList(boat: Boat, trip: Int?) {
  <section class="part" aria-label="Barges" tabindex="-1">
    <header>
      <h3>"Barges"</h3>
      if trip is some(loaded) { <Pile id={desk.current.tow(loaded).booking}/> }
    </header>
    <ol>
      for position, hull in desk.current.hulls_of(boat) key position {
        <li>
          <span class="hull">"{position + 1} {hull.title}"</span>
          if trip is some(loaded) { <Loading hold={Hold { trip: loaded, position }}/> }
          <button
            class="ghost icon small"
            aria-label="Drop barge {position + 1}"
            disabled={desk.current.hulls_of(boat).size == 1}
            on.click={desk.change(plan => plan.drop_barge(boat, position))}
          >
            <Icon name={icons.x}/>
          </button>
        </li>
      }
    </ol>
    <div class="line">
      for hull in Hull.all {
        <button
          class="small"
          aria-label="Add a {hull.name} barge"
          disabled={not desk.current.can_add_barge(boat, hull)}
          on.click={desk.change(plan => plan.add_barge(boat, hull))}
        >
          "+ {hull.title}"
          <span class="spare hint">"{desk.current.spare(hull)} spare"</span>
        </button>
      }
    </div>
    <p class="lockage hint">
      if desk.current.hulls_of(boat).size > chamber_barges {
        <mark>
          "Over {chamber_barges} barges: locks in two parts, {duration(two_part_lockage)} at each lock."
        </mark>
      } else {
        "Up to {chamber_barges} barges lock in one piece, {duration(whole_lockage)} at each lock."
      }
    </p>
  </section>
}

view Pile(id: BookingId) {
  ashore = desk.current.ashore(id)

  <span class="pile typed" class.trouble={ashore > 0}>
    "{tonnage(ashore)} of {desk.current.booking(id).cargo()} ashore"
  </span>
}

view Loading(hold: Hold) {
  (barge, number) = (desk.current.barge(hold), hold.position + 1)

  <Slider
    class="load"
    aria-label="Load barge {number}"
    min="0"
    max={barge.hull.capacity()}
    figure={Int(barge.tons)}
    on.slide={desk.preview(plan => plan.load(hold, value))}
  />
  <input
    inputmode="numeric"
    aria-label="{Figure.load.label} {number}"
    value={some(Int(barge.tons))}
    on.change={load(hold, value)}
  />
  <span class="draft typed" class.trouble={barge.draft() > desk.draft_limit(hold.trip)}>
    {feet(barge.draft())}
  </span>
}

fn load(hold: Hold, entered: Int?) {
  tons = entered else return Figure.load.refuse()
  if tons < 0 { return Figure.load.refuse() }
  desk.enter_figure(plan => plan.load(hold, tons))
  barge = desk.current.barge(hold)
  if barge.tons == tons { return }
  reason = if barge.tons == barge.hull.capacity() {
    "it’s full"
  } else {
    "no more {desk.current.booking_of(hold.trip).cargo()} is ashore"
  }

  toasts.show("Barge {hold.position + 1} stops at {tonnage(barge.tons)}: {reason}.")
}
