// The remarks, as a numbered list and as the same numbers on the chart.
import ./desk
import ./knock_on { KnockOn }
import ./scale { right, x_of, y_of }

pub view RemarkList() {
  <section class="remarks part" aria-label="Remarks">
    <header><h2>"Remarks"</h2><KnockOn/></header>
    if desk.numbered_remarks.is_empty() {
      <p class="cleared typed">
        <strong>"Cleared to sail"</strong>
        "Every ton is aboard, every shoal is cleared and every delivery is on time."
      </p>
    }
    <ol>
      for i, remark in desk.numbered_remarks key i {
        <li class.selected={remark.boat == desk.selected}>
          <button class="plain" on.click={desk.select(remark.boat)}>
            <span class="numeral">"{i + 1}"</span>
            " "
            <b>{remark.trouble.title}</b>
            " "
            <span class="typed">{remark.sentence()}</span>
          </button>
        </li>
      }
    </ol>
  </section>
}

// Each number stands on the side of its tow's line that has no labels. One that falls after the
// end of the week goes in the margin.
pub view RemarkMarks() {
  for i, remark in desk.numbered_remarks key i {
    ahead = if remark.boat.booking.is_upbound() { -1.0 } else { 1.0 }
    (across, along) = match remark.trouble {
      :aground(_, _) => (-15.0, 4.0)
      :berth_busy(_, _) => (-10.0, 14.0)
      :left_ashore(_) => (-6.0, 17.0)
      :late => (11.0, 8.0)
    }
    x = min(x_of(remark.time) + across, right + 9.0)
    y = y_of(remark.place) + along * if remark.trouble == :late { 1.0 } else { ahead }
    <g class="mark">
      <circle cx={x.to_fixed(1)} cy={y.to_fixed(1)} r="7.5"/>
      <text x={x} y={y + 3.5}>"{i + 1}"</text>
    </g>
  }
}
