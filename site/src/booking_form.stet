// The slip on which a booking is added or changed.
import widgets/dialog
import ./bookings { Booking, BookingId, due_step, last_due }
import ./desk
import ./plan { Plan }
import ./river { Place, docks }
import ./units { day, day_name, time_of_day, week }

// A new booking has no `id`.
pub view BookingForm(id: BookingId?, on.close) {
  var opened_on = booking_now(id)
  var name = @opened_on?.name else ""
  var from = @opened_on?.from else Place.harlan
  var to = @opened_on?.to else Place.port_ansel
  var tons = @opened_on?.tons
  var due_day = (@opened_on?.due else week - day) / day
  var due_minutes = (@opened_on?.due else 0) % day
  var refusal: Text? = none

  // Saving would undo what another tab has done to this booking.
  task close_if_stale {
    run while booking_now(id) != @opened_on

    on.close()
  }

  fn save() {
    changed = with_booking(
      desk.current,
      id,
      Booking.entered(@name, @from, @to, @tons, @due_day * day + @due_minutes),
    ) catch refused {
      @refusal = refused.reason()
      return
    }

    desk.change(plan => plan = changed)
    on.close()
  }

  title = if id is none { "New booking" } else { "Change a booking" }

  <dialog.Dialog aria-label={title} class="slip" on.close={on.close()}>
    <h2>{title}</h2>
    <form novalidate on.submit={save()} on.input={@refusal = none}>
      <label>"Name" <input autofocus autocomplete="off" value={edit @name}/></label>
      <label>
        "Tons booked" <input inputmode="numeric" autocomplete="off" value={edit @tons}/>
      </label>
      <DockPicker label="From" dock={edit @from}/>
      <DockPicker label="To" dock={edit @to}/>
      <label>
        "Day due"
        <select value={edit @due_day}>
          for choice in 0..=last_due / day {
            <option value="{choice}">{day_name(choice * day)}</option>
          }
        </select>
      </label>
      <label>
        "Time due"
        <select value={edit @due_minutes}>
          for choice in 0..day by due_step {
            <option value="{choice}">{time_of_day(choice)}</option>
          }
        </select>
      </label>
      if @refusal is some(reason) { <p class="trouble typed" role="alert">{reason}</p> }
      <footer>
        <button type="button" on.click={on.close()}>"Close"</button>
        <button class="primary">"Save booking"</button>
      </footer>
    </form>
  </dialog.Dialog>
}

view DockPicker(label: Str, edit dock: Place) {
  <label>
    {label}
    <select value={edit @dock}>
      for choice in docks() { <option value={choice.name}>{choice.title}</option> }
    </select>
  </label>
}

fn booking_now(id: BookingId?) -> Booking? { desk.current.bookings.get(try id) }

fn with_booking(take plan: Plan, id: BookingId?, booking: Booking) -> Plan {
  if id is some(known) { plan.rebook(known, booking) } else { _ = plan.book(booking) }
  plan
}
