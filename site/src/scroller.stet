// On a narrow screen the drawings scroll sideways, since they'd be illegible if they shrank.
import browser
import ./desk
import ./scale { left, width, x_of }
import ./selection
import ./units { hour }

// This much of the chart shows ahead of a departure, for its loading and the name of its day.
const lead = 18 * hour

pub view Scroller(children: view()) {
  <div id="scroller" on.mount={show_departure()}>
    <div class="drawings">children()</div>
  </div>
}

// The labels at a drawing's left, which stay in view as it slides under them. The two go in one
// element of class "layers".
pub view Margin(across: F64, height: F64, children: view(), ...svg) {
  <svg
    class="margin"
    viewBox="0 0 {across} {height}"
    style.width="{across * 100.0 / width}%"
    role="group"
    ...
  >
    children()
  </svg>
}

// Slides the selected tow's departure up to the names of places. The page itself stays where it is.
pub fn show_departure() {
  // On a wider screen the whole week is in view, so there's nothing to measure.
  if not Window.matches_media("(width < 54rem)") { return }
  trip = selection.trip else return
  box = document.get_element_by_id("scroller") else panic("the drawings are always on the page")
  box.scroll_left =
    (x_of(desk.current.tow(trip).departure - lead) - left) * F64(box.scroll_width) / width
}
