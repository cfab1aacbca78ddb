// The captain's orders. While their dialog is open, it's all that the browser prints.
import icons { Icon }
import extra/data_table { column }
import widgets/dialog
import ./cautions { caution_of, groundings_ahead }
import ./desk
import ./itinerary
import ./printer { Printer }
import ./units { day_and_time, feet, tonnage }

pub view Orders(trip: Int, on.close) {
  (boat, booking) = (desk.current.tow(trip).boat, desk.current.booking_of(trip))
  start = desk.voyages[trip].calls[0]

  <dialog.Dialog aria-label="Sailing orders" class="slip" on.close={on.close()}>
    <header>
      <h2 tabindex="-1" autofocus>"Sailing orders: M/V {desk.current.name_of(trip)}"</h2>
      <span class="line buttons">
        <button on.click={on.close()}>"Close"</button>
        <button class="primary" on.click={Printer.print()}>
          <Icon name={icons.printer}/>"Print"
        </button>
      </span>
    </header>
    <p class="charge typed">
      "Capt. {boat.captain}: "
      if start.is_empty_run { "run empty from {start.place.title}, then " }
      "take {tonnage(desk.current.tow(trip).tons())} of {booking.cargo()} "
      "from {booking.from.title} to {booking.to.title}, due {day_and_time(booking.due)}."
    </p>
    <Cautions trip={trip}/>
    <Stowage trip={trip}/>
    <Itinerary trip={trip}/>
    <p class="basis hint">
      "Worked out for these midnight readings at Harlan, from Monday on: "
      "{desk.current.forecast.readings.map(stage => feet(stage)).join(", ")}. "
      "After that there’s no forecast, and {desk.current.forecast.assumption()}."
    </p>
    <div class="signatures hint">
      <span>"Dispatcher, Sorrel River Towing Co."</span><span>"Master"</span>
    </div>
  </dialog.Dialog>
}

view Cautions(trip: Int) {
  own = desk.numbered_remarks.filter(remark => remark.trip() == trip)
  ahead = groundings_ahead(desk.current, trip)

  if own.is_empty() and ahead.is_empty() { return }
  <div class="cautions trouble">
    if own.any(remark => remark.trouble is :aground(_, _, _)) {
      <strong>"Do not sail on these orders."</strong>
    }
    for i, remark in own key i { <p class="typed">{remark.sentence(desk.current)}</p> }
    for i, grounding in ahead key i { <p class="typed">{caution_of(desk.current, grounding)}</p> }
  </div>
}

view Stowage(trip: Int) {
  tow = desk.current.tow(trip)

  <dl class="particulars boxes">
    <div><dt>"Cast off"</dt><dd>{day_and_time(desk.voyages[trip].casts_off())}</dd></div>
    <div><dt>"Deepest draft"</dt><dd>{feet(tow.draft())}</dd></div>
    <div><dt>"Water needed"</dt><dd>{feet(tow.water_needed())}</dd></div>
    <div><dt>"Pace"</dt><dd>"{desk.voyages[trip].sailing.pace} min a mile"</dd></div>
  </dl>
  <ol class="stowage typed" aria-label="Stowage">
    for i, barge in tow.barges key i {
      <li>"{barge.hull.title} {tonnage(barge.tons)}, {feet(barge.draft())}"</li>
    }
  </ol>
}

view Itinerary(trip: Int) {
  live columns = [
    column("place", "Place", sortable: false),
    column("mile", "Mile", sortable: false),
    column("time", "Arrive", sortable: false),
    column("order", "Orders", sortable: false, cell_class: "wrap"),
  ]
  live table = data_table.table(
    itinerary.entries(desk.current, desk.voyages, trip),
    entry => "{entry.step}",
    @columns,
  )

  <data_table.Table table={@table} label="Itinerary" class="ruled"/>
}
