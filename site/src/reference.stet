// The foot of the form: the bookings, the loading table and the rules of the river.
import fields
import extra/data_table { column }
import widgets/shortcuts
import ./barges { Hull, light_draft, squat }
import ./booking_list { BookingList }
import ./bookings { most_bookings }
import ./commands
import ./desk
import ./plan { most_trips }
import ./river { shoals }
import ./tow { last_departure }
import ./units { day_and_time, duration, feet, tonnage }
import ./voyage { berth_minutes_per_barge, pace, tons_per_class }

data DraftRow { draft: Int }
DraftRow is fields.Fields

pub view Reference() {
  <div class="reference">
    <BookingList/>
    <section class="part loading"><h2>"Loading table"</h2><LoadingTable/></section>
    <section class="part"><h2>"Standing rules"</h2><StandingRules/></section>
    <section class="part keys">
      <h2>"Keys"</h2>
      <shortcuts.Sheet commands={commands.all}/>
      <p>"On a tow’s line, ← and → move its departure half an hour, or six hours with Shift."</p>
    </section>
  </div>
}

view LoadingTable() {
  live columns = [column("draft", "Draft", sortable: false)]
    + Hull.all.map(hull => column(hull.name, hull.title, numeric: true, has_data: false))
  live rows = [light_draft, 60, 70, 80, 90, 100, 110, 120].map(draft => DraftRow { draft })
  live table = data_table.table(@rows, row => feet(row.draft), @columns)

  <data_table.Table table={@table} label="Loading table" cards={false} class="ruled">
    view cell(row, field) {
      match Hull.from_name(field) {
        none => "{feet(row.draft)}"
        some(hull) if row.draft > hull.full_draft => "–"
        some(hull) => "{tonnage(hull.tons_at(row.draft))}"
      }
    }
  </data_table.Table>
}

view StandingRules() {
  <ul>
    <li>
      "A tow needs the draft of its deepest barge and {feet(squat)} more, at the minute that it reaches each shoal."
    </li>
    <li>
      "The water over a shoal is an earlier reading of the gauge, plus its own depth."
      for shoal in shoals() {
        <div>
          <i>"{shoal.title}: "</i>"{duration(shoal.lag)} earlier, plus {feet(shoal.at_zero)}"
        </div>
      }
    </li>
    <li class="assumed">
      "A fall on the forecast’s last day is carried on, and a rise never is. "
      "So after Sunday, {desk.current.forecast.assumption()}."
    </li>
    <li>
      "A mile takes {pace(false, 0)} minutes down or {pace(true, 0)} up, and a minute more for each full {tonnage(tons_per_class)} aboard."
    </li>
    <li>
      "Each lock and berth takes one tow at a time, in the order that they come. A barge takes {berth_minutes_per_barge} minutes to load or unload."
    </li>
    <li>
      "A boat makes up to {most_trips} trips, in order, and each is a tow of its own. She keeps the same barges all week, even when she’s idle. Of two tows that arrive together, the boat that’s listed first goes first."
    </li>
    <li>
      "A boat starts the week where her first trip loads. The minute that she’s unloaded, she runs empty to her next trip’s dock, at the pace for 0 t and drawing {feet(light_draft)}, and takes her turn at each lock. That run is dashed, and belongs to the later trip."
    </li>
    <li>
      "She joins the queue to load when loading should start, even where she has just unloaded. If she gets there later than that, the boat is late, and she queues from then."
    </li>
    <li>
      "A new trip is empty, and is ordered for the first half hour by which she could be there and loaded, or {day_and_time(last_departure)} at the latest. Removing a trip puts its cargo back ashore."
    </li>
    <li>
      "A trip may be handed to another boat, unless she has {most_trips}. It keeps its booking and its ordered departure, or takes her ready time if that’s later. It goes just ahead of the first of her trips that’s ordered for later, or else last, even if that makes a tow late or puts one aground. Its cargo moves into her barges, trimmed level, and what they can’t hold goes ashore."
    </li>
    <li>
      "There may be up to {most_bookings} bookings, and cargo shifts between any trips of one. Its trips follow a change of docks, and go if it’s cancelled. It can’t be for fewer tons than are loaded."
    </li>
    <li>"A tow that would ground is drawn on as if it hadn’t, so that all its troubles show."</li>
  </ul>
}
