// The head of the form, with the week's tally of tons.
import icons { Icon }
import widgets/dialog
import ./desk
import ./saving
import ./units { tonnage }

pub view Masthead() {
  <header>
    <hgroup>
      <p>"Sorrel River Towing Co. · Form 7, time and distance"</p>
      <h1>"Falling River Voyage Planner"</h1>
    </hgroup>
    <Tally/>
    <div class="tools">
      <button class="ghost" disabled={not desk.can_undo} on.click={desk.undo()}>
        <Icon name={icons.undo_2}/>"Undo"
      </button>
      <button class="ghost" disabled={not desk.can_redo} on.click={desk.redo()}>
        <Icon name={icons.redo_2}/>"Redo"
      </button>
      <button class="ghost" on.click={offer_fresh_sheet()}>
        <Icon name={icons.eraser}/>"Start over"
      </button>
    </div>
  </header>
  if saving.is_unreadable {
    <p class="alert warning">"The saved plan couldn’t be read, so this is a fresh sheet."</p>
  }
}

action offer_fresh_sheet() {
  skip if running

  is_agreed = await dialog.confirm(
    "Start over with a fresh sheet?",
    detail: "This replaces your bookings, trips, departures, loads and forecast. Undo brings them back, but not after a reload.",
    accept: "Yes, start over",
    decline: "Keep this plan",
    is_destructive: true,
  )
  if is_agreed { desk.start_over() }
}

view Tally() {
  ids = desk.current.bookings.keys()
  ashore = ids.sum(id => desk.current.ashore(id))

  <dl class="tally boxes">
    <div>
      <dt>"Loaded"</dt><dd>{tonnage(ids.sum(id => desk.current.loaded(id)))}</dd>
    </div>
    <div><dt>"+ Ashore"</dt><dd class.trouble={ashore > 0}>{tonnage(ashore)}</dd></div>
    <div><dt>"= Booked"</dt><dd>{tonnage(ids.sum(id => desk.current.booking(id).tons))}</dd></div>
  </dl>
}
