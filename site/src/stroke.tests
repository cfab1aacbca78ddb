fn course_after(stops: [(F64, F64)], drags_any_way: Bool = false) -> Course {
  var stroke = Stroke(PointerEvent { touch: true }, drags_any_way)
  for (x, y) in stops { stroke.follow(x, y) }
  stroke.course
}

expect course_after([(8.0, 0.0), (0.0, -8.0), (-5.0, 6.0)]) == :tap
expect course_after([(-8.1, 0.0), (0.0, 90.0), (0.0, 0.0)]) == :drag
expect course_after([(6.0, 6.0), (90.0, 6.0)]) == :scroll
expect course_after([(0.0, 8.1)], drags_any_way: true) == :drag
