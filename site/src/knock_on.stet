// What the latest change did to each tow, including those that it reached only through a queue.
import ./desk
import ./scale { track }
import ./units { duration }
import ./voyage { Voyage }

// The lines as they were, like pencil marks that haven't quite been rubbed out.
pub view FormerLines() {
  for trip in desk.current.trips() {
    former = former_voyage(trip) else continue
    if former.calls != desk.voyages[trip].calls {
      <polyline class="former ink-{desk.current.tow(trip).boat.name}" points={track(former.calls)}/>
    }
  }
}

pub view KnockOn() {
  moved = desk.current.trips().filter(trip => delay(trip) != 0)

  <p class="knock-on hint" role="status">
    if not moved.is_empty() {
      "With that change: "
    } else if not desk.numbered_remarks.is_empty() {
      "The river is dropping. Move departures, barges and cargo until no remark is left."
    }
    for trip in moved {
      <b class="ink-{desk.current.tow(trip).boat.name}">
        "{desk.current.name_of(trip)} finishes {duration(delay(trip).abs())} {if delay(trip) > 0 { "later" } else { "sooner" }}. "
      </b>
    }
  </p>
}

fn delay(trip: Int) -> Int {
  former = former_voyage(trip) else return 0
  desk.voyages[trip].unloaded() - former.unloaded()
}

// The same trip before the change, whatever it was called then. It's none for a new one.
fn former_voyage(trip: Int) -> Voyage? {
  desk.former_voyages[try desk.former.find_trip(desk.current.tow(trip).identity())]
}
