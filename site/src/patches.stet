// The room that a tow's name or a remark's number takes up on the chart, and how it finds some.
import ./scale { Point, frame_bottom, frame_top }

pub data Patch { left: F64, top: F64, width: F64, height: F64 }

pub fn Patch.square_around(middle: Point, side: F64) -> Patch {
  Patch { left: middle.x - side / 2.0, top: middle.y - side / 2.0, width: side, height: side }
}

pub fn Patch.middle(self) -> Point { Point { x: @left + @width / 2.0, y: @top + @height / 2.0 } }

fn Patch.overlaps(self, other: Patch) -> Bool {
  -@width < @left - other.left < other.width and -@height < @top - other.top < other.height
}

// Moves a patch left until it's clear of those that are taken. If its row runs out, it tries to
// the right as far as `end`, and then the other rows in the frame, nearest first.
pub fn Patch.moved_clear(self, taken: [Patch], end: F64) -> Patch {
  var rows_down = 0.0
  while rows_down.abs() * @height < frame_bottom - frame_top {
    start = Patch { ..self, left: max(@left, scale.left), top: @top + rows_down * @height }
    if frame_top <= start.top and start.top + @height <= frame_bottom {
      for step in [-2.0, 2.0] {
        if start.slid_clear(taken, step, end) is some(clear) { return clear }
      }
    }

    // A row above comes before the one that's as far below.
    rows_down = if rows_down < 0.0 { -rows_down } else { -rows_down - 1.0 }
  }

  // Every row is full.
  self
}

fn Patch.slid_clear(take self, taken: [Patch], step: F64, end: F64) -> Patch? {
  while scale.left <= @left and @left + @width <= end {
    other = taken.first_where(it => @overlaps(it)) else return self
    overlap = if step < 0.0 {
      @left + @width - other.left
    } else {
      other.left + other.width - @left
    }

    @left += step * max((overlap / step.abs()).ceil(), 1.0)
  }

  none
}
