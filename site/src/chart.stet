// The time and distance chart, on which departures are dragged.
import browser
import page
import ./desk
import ./gestures { Drag, Drawing }
import ./grid { DayHeadings, PlaceNames, PlaceRows, TimeRules }
import ./knock_on { FormerLines }
import ./names
import ./reach { distance_to_tow, tow_taken }
import ./remark_views { RemarkMarks }
import ./scale { Point, frame_bottom, frame_top, left, minutes_across, right, width }
import ./scroller { Margin }
import ./selection
import ./shallows { ClosingTimes, Hatching, Soundings }
import ./stroke
import ./tow { Identity, departure_step, last_departure }
import ./tow_line { Deadlines, TowLine, Waits }
import ./units { day_and_time, hour }

const height = frame_bottom + 1.0

live name_patches = names.name_patches(desk.current, remark_views.mark_patches)

// The tow that a press would take, which isn't always the one that's drawn on top.
var hovered: Identity? = none
live hovered_trip: Int? = desk.current.find_trip(try @hovered)

pub view Chart() {
  <div class="layers">
    <Plot/>
    <Margin id="places" aria-label="Places on the river" across={left - 1.0} height={height}>
      <PlaceNames/>
      <ClosingTimes/>
    </Margin>
  </div>
}

view Plot() {
  <Drawing
    id="chart"
    height={height}
    role="group"
    aria-label="Time and distance chart"
    on.drag={drag_tow(value)}
    on.tap={if value is :departure(trip) { choose(trip) }}
  >
    <DayHeadings/>
    <TimeRules from_y={frame_top} to_y={frame_bottom}/>
    <PlaceRows/>
    <Hatching/>
    if selection.trip is some(trip) { <Deadlines trip={trip}/> }
    // An inner drawing clips the trips that run past the end of the week.
    <svg width={right + 8.0} height={height}>
      <FormerLines/>
      for trip in desk.current.trips() { <Waits trip={trip}/> }
      for trip, tow in desk.current.tows key tow.identity() { <MovableTow trip={trip}/> }
      if selection.trip is some(trip) { <Soundings trip={trip}/> }
    </svg>
    <RemarkMarks/>
  </Drawing>
}

pub view Legend() {
  <ul class="hint">
    <li class="narrow-only">"Swipe sideways for the rest of the week."</li>
    <li>"Drag a tow’s line, or a gauge reading."</li>
    <li>
      <span class="swatch hatched"></span>
      "too shallow for {selection.trip.map(trip => desk.current.name_of(trip)) else "the chosen tow"}"
    </li>
    <li><span class="swatch stopped"></span>"in lock or berth"</li>
    <li><span class="swatch waiting"></span>"waiting"</li>
    <li><span class="swatch running-empty"></span>"running empty"</li>
  </ul>
}

view MovableTow(trip: Int) {
  departure = desk.current.tow(trip).departure

  <TowLine
    trip={trip}
    name_patch={@name_patches[trip]}
    is_selected={trip == selection.trip}
    is_hovered={trip == @hovered_trip}
    role="slider"
    tabindex="0"
    aria-label="Departure of {desk.current.name_of(trip)}"
    aria-valuemin={desk.current.tow(trip).boat.ready}
    aria-valuemax={last_departure}
    aria-valuenow={departure}
    aria-valuetext={day_and_time(departure)}
    on.focus={selection.select(trip)}
    on.pointerdown={take_tow(event)}
    on.mousedown.prevent={}
    on.pointermove={hover(event)}
    on.pointerleave={@hovered = none}
    on.touchmove={gestures.hold_page_still(event.handle)}
    on.keydown={nudge(trip, event)}
  />
}

fn hover(pointer: PointerEvent) {
  if pointer.touch or gestures.is_holding { return }
  @hovered = desk.current.tow(tow_at(pointer)).identity()
}

fn take_tow(press: PointerEvent) {
  // A finger's tow isn't chosen until it taps or drags, since it may only be scrolling.
  if stroke.is_finger(press) { return gestures.take_hold(:departure(tow_at(press)), press) }

  // A mouse's press has already entered any load that was typed, which may have moved the lines.
  trip = @hovered_trip else tow_at(press)
  gestures.take_hold(:departure(trip), press)
  choose(trip)
}

// The browser would give the focus to the tow on top, which is why its mousedown is prevented.
fn choose(trip: Int) {
  selection.select(trip)
  document.query_selector_all("#chart .tow")[trip].focus(focus_visible: false, prevent_scroll: true)
}

// The pointer is on some tow's name, or within reach of its line or its dot.
fn tow_at(pointer: PointerEvent) -> Int {
  named = document.query_selector_all("#chart .tow .name").find_where(name => {
    box = name.get_bounding_client_rect()
    box.left <= pointer.client_x <= box.right and box.top <= pointer.client_y <= box.bottom
  })

  if named is some(trip) { return trip }
  chart = page.rect("#chart") else panic("the chart is always on the page")
  zoom = chart.width / width
  point = Point { x: (pointer.client_x - chart.x) / zoom, y: (pointer.client_y - chart.y) / zoom }
  distances = desk.voyages.map(voyage => {
    (100.0 * zoom * distance_to_tow(point, voyage)).round().to_int()
      else panic("the chart has a width")
  })

  tow_taken(distances, selection.trip)
}

fn drag_tow(drag: Drag) {
  :departure(trip) = drag.handle else return
  choose(trip)
  minutes = if drag.may_be_shaky_click { 0 } else { minutes_across(drag.right) }
  desk.preview(plan => plan.put_off(trip, minutes))
}

fn nudge(trip: Int, press: KeyEvent) {
  if press.alt or press.meta or press.ctrl { return }
  step = if press.shift { 6 * hour } else { departure_step }
  match press.key {
    "ArrowLeft" => desk.change(plan => plan.put_off(trip, -step))
    "ArrowRight" => desk.change(plan => plan.put_off(trip, step))
    else => return
  }

  press.prevent_default()
}
