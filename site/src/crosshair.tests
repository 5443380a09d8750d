import ./test_helpers/driving { window }

test "an arrow moves the crosshair its own way in the window, and never off the chart" {
  stage = Stage(each(window, vec2(390, 800)))
  (key, heading) = each(
    ("ArrowLeft", vec2(-1, 0)),
    ("ArrowRight", vec2(1, 0)),
    ("ArrowUp", vec2(0, -1)),
    ("ArrowDown", vec2(0, 1)),
  )
  var at = moved(start, key, false, stage) else panic("it's an arrow")
  expect (stage.to_window(at) - stage.to_window(start)).normalize_or_zero().dot(heading) > 0.99
  for _ in 0..30 { at = moved(at, key, true, stage) else panic("it's an arrow") }
  expect 0 <= at.x <= chart.size.x and 0 <= at.y <= chart.size.y
}
