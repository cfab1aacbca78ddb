// The time and distance chart.
import ./desk
import ./fleet { Boat }
import ./grid { DayHeadings, PlaceRows, TimeRules }
import ./scale { bottom, width }
import ./tow_line { TowLine, Waits }

const height = bottom + 28.0

pub view Chart() {
  <svg id="chart" viewBox="0 0 {width} {height}" role="group" aria-label="Time and distance chart">
    <DayHeadings/>
    <TimeRules from_y={30.0} to_y={height - 1.0}/>
    <PlaceRows/>
    for boat in Boat.all { <Waits boat={boat} voyage={desk.voyages[Int(boat)]}/> }
    for boat in Boat.all { <TowLine boat={boat} voyage={desk.voyages[Int(boat)]}/> }
  </svg>
}
