// The bookings, each with its tows and its tons, to add to, change and cancel.
import fields
import icons { Icon }
import extra/data_table { column }
import widgets/toasts
import ./booking_form { BookingForm }
import ./bookings { BookingId, Refusal, most_bookings }
import ./desk
import ./units { day_and_time, tonnage }

data BookingRow {
  id: Int,
  cargo: Text,
  route: Text,
  boats: Text,
  loaded: Int,
  ashore: Int,
  booked: Int,
  due: Int,
  unloaded: Int?,
}

BookingRow is fields.Fields

type Slip = closed | open(BookingId?)

var slip = Slip.closed

pub view BookingList() {
  <section id="bookings" class="part bookings" aria-label="Bookings" tabindex="-1">
    <header>
      <h2>"Bookings"</h2>
      <button class="small" on.click={start_booking()}>
        <Icon name={icons.plus}/>"New booking"
      </button>
    </header>
    <Bookings/>
  </section>
  if @slip is :open(id) { <BookingForm id={id} on.close={@slip = :closed}/> }
}

fn start_booking() {
  if desk.current.bookings.size == most_bookings { return toasts.show(Refusal.too_many.reason()) }
  @slip = :open(none)
}

fn booking_row(id: BookingId) -> BookingRow {
  booking = desk.current.booking(id)
  trips = desk.current.trips_for(id)
  ends = trips.map(trip => desk.voyages[trip].unloaded())
  BookingRow {
    id,
    cargo: booking.name,
    route: "{booking.from.title} to {booking.to.title}",
    boats: if trips.is_empty() { "No tow" } else { desk.current.names_of(trips) },
    loaded: desk.current.loaded(id),
    ashore: desk.current.ashore(id),
    booked: booking.tons,
    due: booking.due,
    unloaded: ends.max(),
  }
}

view Bookings() {
  live columns = [
    column("cargo", "Cargo"),
    data_table.actions_column("Change or cancel"),
    column("route", "Route"),
    column("boats", "Tows", cell_class: "wrap"),
    column("loaded", "Loaded"),
    column("ashore", "Ashore"),
    column("booked", "Booked"),
    column("due", "Due"),
    column("unloaded", "Unloaded"),
  ]
  live table = data_table.table(
    desk.current.bookings.keys().map(id => booking_row(id)),
    row => "{row.id}",
    @columns,
  )

  <data_table.Table
    table={@table}
    label="Bookings"
    empty="Nothing is booked."
    cards={false}
    class="ruled"
  >
    view cell(row, field) {
      match field {
        "cargo" => <span class="cargo">{row.cargo}</span>
        "actions" => <Actions id={row.id} name={row.cargo}/>
        "loaded" => "{tonnage(row.loaded)}"
        "ashore" => <span class.trouble={row.ashore > 0}>{tonnage(row.ashore)}</span>
        "booked" => "{tonnage(row.booked)}"
        "due" => "{day_and_time(row.due)}"
        "unloaded" => match row.unloaded {
          some(time) => <span class.trouble={time > row.due}>{day_and_time(time)}</span>
          none => "–"
        }
        else => "{@table.cell_text(row, field)}"
      }
    }
  </data_table.Table>
}

view Actions(id: BookingId, name: Str) {
  <span class="actions">
    <button
      class="ghost icon small"
      aria-label="Change the booking {name}"
      title="Change"
      on.click={@slip = :open(id)}
    >
      <Icon name={icons.pencil}/>
    </button>
    <button
      class="ghost icon small"
      aria-label="Cancel the booking {name}"
      title="Cancel"
      on.click={desk.change(plan => plan.cancel_booking(id))}
    >
      <Icon name={icons.x}/>
    </button>
  </span>
}
