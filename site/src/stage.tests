const windows: List<Vec2> = [vec2(1440, 900), vec2(960, 600), vec2(390, 800), vec2(800, 390)]

test "every junction is inside the window, and the pointer finds it there" {
  for window in windows {
    stage = Stage(window)
    for place in chart.Place.all {
      at = stage.to_window(place.at())
      expect 10 < at.x < window.x - 10 and 10 < at.y < window.y - 60
      expect (stage.to_chart(at) - place.at()).length() < 0.01
    }
  }
}

test "the rings round a junction nest, in the order that they're listed" {
  for at in 1..Ring.all.size { expect 0 < Ring.all[at - 1].gap < Ring.all[at].gap }
}
