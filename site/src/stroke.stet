// What a press on something that can be dragged turns out to be, as the pointer moves.

// A finger that stays within this many pixels of where it landed is a tap.
const slip = 8.0

pub type Course = tap | drag | scroll

// `right` and `down` are how far the pointer is from where it landed, in the window's pixels.
pub type Stroke {
  pub readonly course: Course,
  pub readonly right: F64 = 0.0,
  pub readonly down: F64 = 0.0,
  drags_any_way: Bool,
  landed: (F64, F64),
}

// A pen scrolls the page as a finger does.
pub fn is_finger(pointer: PointerEvent) -> Bool { pointer.touch or pointer.pen }

// A mouse drags from the first, since it can't mean to scroll.
pub fn Stroke.new(press: PointerEvent, drags_any_way: Bool) -> Stroke {
  course: Course = if is_finger(press) { :tap } else { :drag }
  Stroke { course, drags_any_way, landed: (press.client_x, press.client_y) }
}

// The way that a finger sets off settles its course, wherever it goes after that.
pub fn Stroke.follow(edit self, x: F64, y: F64) {
  @right = x - @landed.0
  @down = y - @landed.1
  if @course == :tap and @right.hypot(@down) > slip {
    @course = if @heads_for_drag() { :drag } else { :scroll }
  }
}

fn Stroke.heads_for_drag(self) -> Bool { @drags_any_way or @right.abs() > @down.abs() }

// On a page that's zoomed in, the browser would start to scroll before the course is settled.
pub fn Stroke.holds_page_still(self) -> Bool {
  @course == :drag or (@course == :tap and @heads_for_drag())
}
