// The time and distance chart.
import ./desk
import ./fleet { Boat }
import ./grid { DayHeadings, PlaceRows, TimeRules }
import ./remark_views { RemarkMarks }
import ./scale { bottom, right, width }
import ./shallows { Hatching, Soundings }
import ./tow_line { Deadlines, TowLine, Waits }

const height = bottom + 28.0

pub view Chart() {
  <svg id="chart" viewBox="0 0 {width} {height}" role="group" aria-label="Time and distance chart">
    <DayHeadings/>
    <TimeRules from_y={30.0} to_y={height - 1.0}/>
    <PlaceRows/>
    <Hatching/>
    <Deadlines boat={desk.selected}/>
    // An inner drawing clips the trips that run past the end of the week.
    <svg width={right} height={height}>
      for boat in Boat.all { <Waits boat={boat} voyage={desk.voyages[Int(boat)]}/> }
      for boat in Boat.all {
        <TowLine
          boat={boat}
          voyage={desk.voyages[Int(boat)]}
          is_selected={boat == desk.selected}
          on.pointerdown={desk.select(boat)}
        />
      }
      <Soundings/>
    </svg>
    <RemarkMarks/>
  </svg>
}
