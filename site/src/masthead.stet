// The head of the form, with the week's tally of tons.
import ./desk
import ./fleet { Booking }
import ./units { tonnage }

pub view Masthead() {
  <header>
    <hgroup>
      <p>"Sorrel River Towing Co. · Form 7, time and distance"</p>
      <h1>"Falling River Voyage Planner"</h1>
    </hgroup>
    <Tally/>
  </header>
}

view Tally() {
  ashore = Booking.all.sum(booking => desk.plan.ashore(booking))

  <dl class="tally boxes">
    <div>
      <dt>"Loaded"</dt><dd>{tonnage(Booking.all.sum(booking => desk.plan.loaded(booking)))}</dd>
    </div>
    <div><dt>"+ Ashore"</dt><dd class.trouble={ashore > 0}>{tonnage(ashore)}</dd></div>
    <div><dt>"= Booked"</dt><dd>{tonnage(Booking.all.sum(booking => booking.tons))}</dd></div>
  </dl>
}
