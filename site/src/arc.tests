test "an arc runs between its ends, and `locate` finds each of its points" {
  arc = Arc { from: vec2(3, 4), to: vec2(15, -1), bow: each(-1.2, 0, 0.4) }
  expect (arc.point(0) - arc.from).length() < 0.01 and (arc.point(1) - arc.to).length() < 0.01
  expect (arc.locate(arc.point(0.3)) - vec2(0.3 * arc.length(), 0)).length() < 0.01
}
