// What the latest change did to each tow, including those that it reached only through a queue.
import ./desk
import ./fleet { Boat }
import ./scale { track }
import ./units { duration }

// The lines as they were, like pencil marks that haven't quite been rubbed out.
pub view FormerLines() {
  for boat in Boat.all {
    former = desk.former_voyages[Int(boat)]
    if former.calls != desk.voyages[Int(boat)].calls {
      <polyline class="former ink-{boat.name}" points={track(former)}/>
    }
  }
}

pub view KnockOn() {
  moved = Boat.all.filter(boat => delay(boat) != 0)

  <p class="knock-on hint" role="status">
    if not moved.is_empty() {
      "With that change: "
    } else if not desk.numbered_remarks.is_empty() {
      "The river is dropping. Move departures, barges and cargo until no remark is left."
    }
    for boat in moved {
      <b class="ink-{boat.name}">
        "{boat.title} finishes {duration(delay(boat).abs())} {if delay(boat) > 0 { "later" } else { "sooner" }}. "
      </b>
    }
  </p>
}

fn delay(boat: Boat) -> Int {
  desk.voyages[Int(boat)].unloaded() - desk.former_voyages[Int(boat)].unloaded()
}
