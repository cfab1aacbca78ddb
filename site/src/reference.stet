// The foot of the form: the bookings, the loading table and the rules of the river.
import fields
import extra/data_table { column }
import widgets/shortcuts
import ./barges { Hull, light_draft, squat }
import ./booking_list { BookingList }
import ./commands
import ./desk
import ./river { shoals }
import ./units { duration, feet, tonnage }
import ./voyage { berth_minutes_per_barge, pace, tons_per_class }

data DraftRow { draft: Int }
DraftRow is fields.Fields

pub view Reference() {
  <div class="reference">
    <BookingList/>
    <section class="part loading"><h2>"Loading table"</h2><LoadingTable/></section>
    <section class="part"><h2>"Standing rules"</h2><StandingRules/></section>
    <section class="part keys">
      <h2>"Keys"</h2>
      <shortcuts.Sheet commands={commands.all}/>
      <p>"On a tow’s line, ← and → move its departure half an hour, or six hours with Shift."</p>
    </section>
  </div>
}

view LoadingTable() {
  live columns = [column("draft", "Draft", sortable: false)]
    + Hull.all.map(hull => column(hull.name, hull.title, numeric: true, has_data: false))
  live rows = [light_draft, 60, 70, 80, 90, 100, 110, 120].map(draft => DraftRow { draft })
  live table = data_table.table(@rows, row => feet(row.draft), @columns)

  <data_table.Table table={@table} label="Loading table" cards={false} class="ruled">
    view cell(row, field) {
      match Hull.from_name(field) {
        none => "{feet(row.draft)}"
        some(hull) if row.draft > hull.full_draft => "–"
        some(hull) => "{tonnage(hull.tons_at(row.draft))}"
      }
    }
  </data_table.Table>
}

view StandingRules() {
  <ul>
    <li>
      "A tow needs the draft of its deepest barge and {feet(squat)} more, at the minute that it reaches each shoal."
    </li>
    <li>
      "The water over a shoal is an earlier reading of the gauge, plus its own depth."
      for shoal in shoals() {
        <div>
          <i>"{shoal.title}: "</i>"{duration(shoal.lag)} earlier, plus {feet(shoal.at_zero)}"
        </div>
      }
    </li>
    <li class="assumed">
      "A fall on the forecast’s last day is carried on, and a rise never is. "
      "So after Sunday, {desk.current.forecast.assumption()}."
    </li>
    <li>
      "A mile takes {pace(false, 0)} minutes down or {pace(true, 0)} up, and a minute more for each full {tonnage(tons_per_class)} aboard."
    </li>
    <li>
      "Each lock and berth takes one tow at a time, in the order that they come. A barge takes {berth_minutes_per_barge} minutes to load or unload."
    </li>
    <li>"A tow that would ground is drawn on as if it hadn’t, so that all its troubles show."</li>
  </ul>
}
