// The selected tow's barges, each with its load.
import icons { Icon }
import widgets/toasts
import ./barges { Barge, Hull }
import ./desk
import ./plan { Hold }
import ./refusals { Figure }
import ./units { duration, feet, tonnage }
import ./voyage { chamber_barges, two_part_lockage, whole_lockage }

pub view BargeList(trip: Int) {
  booking = desk.current.booking_of(trip)
  ashore = desk.current.ashore(desk.tow.booking)

  <section class="part" aria-label="Barges" tabindex="-1">
    <header>
      <h3>"Barges"</h3>
      <span class="pile typed" class.trouble={ashore > 0}>
        "{tonnage(ashore)} of {booking.cargo()} ashore"
      </span>
    </header>
    <ol>
      for position, barge in desk.tow.barges key position {
        <BargeRow hold={Hold { trip, position }} barge={barge}/>
      }
    </ol>
    <div class="line">
      for hull in Hull.all {
        <button
          class="small"
          aria-label="Add a {hull.name} barge"
          disabled={not desk.current.can_add_barge(desk.tow.boat, hull)}
          on.click={desk.change(plan => plan.add_barge(desk.tow.boat, hull))}
        >
          "+ {hull.title}"
          <span class="spare hint">"{desk.current.spare(hull)} spare"</span>
        </button>
      }
    </div>
    <p class="lockage hint">
      if desk.voyage.sailing.locks_in_two_parts() {
        <mark>
          "Over {chamber_barges} barges: locks in two parts, {duration(two_part_lockage)} at each lock."
        </mark>
      } else {
        "Up to {chamber_barges} barges lock in one piece, {duration(whole_lockage)} at each lock."
      }
    </p>
  </section>
}

view BargeRow(hold: Hold, barge: Barge) {
  number = hold.position + 1

  <li>
    <span class="hull">"{number} {barge.hull.title}"</span>
    // A slider that the pile has held back may send no change, so letting go of it keeps it too.
    <input
      type="range"
      aria-label="Load barge {number}"
      min="0"
      max={barge.hull.capacity()}
      value={Int(barge.tons)}
      on.input={desk.preview(plan => plan.load(hold, value))}
      on.change={desk.keep()}
      on.pointerup={desk.keep()}
      on.pointercancel={desk.keep()}
      on.keyup={desk.keep()}
    />
    <input
      inputmode="numeric"
      aria-label="{Figure.load.label} {number}"
      value={some(Int(barge.tons))}
      on.change={load(hold, value)}
    />
    <span class="draft typed" class.trouble={barge.draft() > desk.draft_limit}>
      {feet(barge.draft())}
    </span>
    <button
      class="ghost icon small"
      aria-label="Drop barge {number}"
      disabled={desk.tow.barges.size == 1}
      on.click={desk.change(plan => plan.drop_barge(desk.tow.boat, hold.position))}
    >
      <Icon name={icons.x}/>
    </button>
  </li>
}

fn load(hold: Hold, entered: Int?) {
  tons = entered else return Figure.load.refuse()
  if tons < 0 { return Figure.load.refuse() }
  desk.change(plan => plan.load(hold, tons))
  barge = desk.current.barge(hold)
  if barge.tons == tons { return }
  reason = if barge.tons == barge.hull.capacity() {
    "it’s full"
  } else {
    "no more {desk.current.booking_of(hold.trip).cargo()} is ashore"
  }

  toasts.show("Barge {hold.position + 1} stops at {tonnage(barge.tons)}: {reason}.")
}
