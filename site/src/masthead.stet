// The head of the form, with the week's tally of tons.
import icons { Icon }
import ./desk
import ./fleet { Booking }
import ./units { tonnage }

pub view Masthead() {
  <header>
    <hgroup>
      <p>"Sorrel River Towing Co. · Form 7, time and distance"</p>
      <h1>"Falling River Voyage Planner"</h1>
    </hgroup>
    <Tally/>
    <div class="tools">
      <button class="ghost" disabled={not desk.can_undo} on.click={desk.undo()}>
        <Icon name={icons.undo_2}/>"Undo"
      </button>
      <button class="ghost" disabled={not desk.can_redo} on.click={desk.redo()}>
        <Icon name={icons.redo_2}/>"Redo"
      </button>
      <button class="ghost" on.click={desk.start_over()}>
        <Icon name={icons.eraser}/>"Start over"
      </button>
    </div>
  </header>
  if desk.is_save_unreadable {
    <p class="alert warning">"The saved plan couldn’t be read, so this is a fresh sheet."</p>
  }
}

view Tally() {
  ashore = Booking.all.sum(booking => desk.current.ashore(booking))

  <dl class="tally boxes">
    <div>
      <dt>"Loaded"</dt><dd>{tonnage(Booking.all.sum(booking => desk.current.loaded(booking)))}</dd>
    </div>
    <div><dt>"+ Ashore"</dt><dd class.trouble={ashore > 0}>{tonnage(ashore)}</dd></div>
    <div><dt>"= Booked"</dt><dd>{tonnage(Booking.all.sum(booking => booking.tons))}</dd></div>
  </dl>
}
