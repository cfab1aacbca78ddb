// The answer to "How much can she take?", for this departure and for the others in the week.
import icons { Icon }
import widgets/dialog
import ./desk
import ./offers { Offer, offers_for }
import ./passage { Grounding }
import ./remarks { remarks_on }
import ./units { day, day_and_time, day_name, feet, tonnage }

pub view OfferDialog(trip: Int, on.close) {
  var departure = desk.current.tow(trip).departure

  live choices = offers_for(desk.current, trip)
  live chosen = @choices.first_where(offer => offer.departure == @departure)

  fn accept(offer: Offer) {
    desk.change(plan => plan = offer.taken)
    on.close()
  }

  <dialog.Dialog
    aria-label="Heaviest load"
    class="slip ink-{desk.current.tow(trip).boat.name}"
    on.close={on.close()}
  >
    <h2>"Heaviest load for {desk.current.name_of(trip)}"</h2>
    <Bars trip={trip} choices={@choices} departure={edit @departure}/>
    if @chosen is some(offer) { <Answer trip={trip} offer={offer}/> }
    <footer>
      <button on.click={on.close()}>"Close"</button>
      if @chosen is some(offer) {
        <button class="primary" autofocus on.click={accept(offer)}>
          "Load {tonnage(offer.tons)} for {day_and_time(offer.departure)}"
        </button>
      }
    </footer>
  </dialog.Dialog>
}

view Bars(trip: Int, choices: [Offer], edit departure: Int) {
  most = max(1, choices.map(offer => offer.tons).max() else 0)

  <div class="bars" role="group" aria-label="Departures">
    for offer in choices {
      is_late = offer.unloaded > desk.current.booking_of(trip).due
      grounds_another = not offer.new_groundings.is_empty()
      drawbacks = (if is_late { ", late" } else { "" })
        + if grounds_another { ", would ground another tow" } else { "" }
      <button
        class="plain"
        class.late={is_late}
        aria-label="{day_and_time(offer.departure)}: {tonnage(offer.tons)}{drawbacks}"
        aria-pressed={offer.departure == @departure}
        on.click={@departure = offer.departure}
      >
        <span class="bar" style.height="{offer.tons * 100 / most}%"></span>
        if grounds_another {
          <span class="hazard"><Icon name={icons.triangle_alert}/></span>
        }
        <span class="tons typed">{offer.tons.with_commas()}</span>
        if offer.departure % day == 0 { <span class="day">{day_name(offer.departure)}</span> }
      </button>
    }
  </div>
  <p class="hint">
    "Each bar is a departure with her present barges. Choose one to try it. "
    "The striped ones would be late, and one with a warning triangle would ground another tow."
  </p>
}

view Answer(trip: Int, offer: Offer) {
  reason: Text = match offer.limit {
    :cargo => "There’s no more {desk.current.booking_of(trip).cargo()} to load."
    :hulls => "Every barge is full."
    :shoal(place) => "One more ton would put her aground at {place.title}."
  }

  left = remarks_on(offer.taken, passage.voyages(offer.taken))
  new_count = left.count(remark => remark.is_new(desk.numbered_remarks))

  <div class="outcome">
    <p class="answer typed" role="status">
      "{leaving(offer)}, she clears the whole trip with "
      <strong>{tonnage(offer.tons)}</strong>
      ", trimmed to {feet(offer.taken.tow(trip).draft())}. {reason}"
    </p>
    <GroundingWarning groundings={offer.new_groundings}/>
    <section class="part">
      <h3>
        "The sheet would then have {left.size.with_noun("remark", "remarks")}, {new_count} new"
      </h3>
      <ol class="typed" tabindex="0" aria-label="Remarks with this load">
        for i, remark in left key i {
          <li>
            if remark.is_new(desk.numbered_remarks) { <strong class="new">"New"</strong> " " }
            <span>{remark.sentence(offer.taken)}</span>
          </li>
        }
      </ol>
    </section>
  </div>
}

fn leaving(offer: Offer) -> Text {
  if offer.casts_off == offer.departure { return "Leaving {day_and_time(offer.casts_off)}" }
  "Ordered for {day_and_time(offer.departure)} but casting off {day_and_time(offer.casts_off)}"
}

view GroundingWarning(groundings: [Grounding]) {
  if groundings.is_empty() { return }
  <div class="grounds trouble typed" role="alert">
    <Icon name={icons.triangle_alert}/>
    <div>
      for trip in desk.current.trips() {
        shoals = groundings.filter(it => it.trip == trip).map(it => it.place.title)
        if not shoals.is_empty() {
          <p>"{desk.current.name_of(trip)} would ground at {shoals.join(" and ")}."</p>
        }
      }
    </div>
  </div>
}
