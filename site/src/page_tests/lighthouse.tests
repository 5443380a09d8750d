// Moving the lighthouse, as it's done on the page.
import shading { vec2 }
import test_tabs { BrowserTab, css, wait }
import ../chart { Place }
import ../test_helpers/driving { look, open_fresh_chart, open_world, paint, tap }
import ../test_helpers/reading_back { card_of }
import ../test_helpers/viewing { Color, color_on }

with test_tabs

// Only a junction that shows 0 has a gold face.
fn gold_places(tab: BrowserTab) -> List<Place> {
  Place.all.filter(place => color_on(tab, place.at() + vec2(1.4, 0)).r > 200)
}

test "a lighthouse that's moved while paused is noticed by its two places, and nobody else" {
  set_time_limit(12m)
  tab = open_world()
  tab.click("Pause")
  tab.click("Lighthouse")
  tap(tab, Place.tarn.at())
  wait(2s)
  look(tab)
  expect gold_places(tab) == [:tarn]
  expect card_of(tab, :tarn).sentences == ["It has the lighthouse."]
  expect card_of(tab, :harbor).sentences
    == ["It believes it's 2 hops away, by Mill.", "In truth, it's 5 hops away."]
  expect card_of(tab, :cairn).belief() == "It believes it's 4 hops away, by Ferry."
  expect tab.texts(css(".summary"))[0].starts_with("1 loop.")
}

test "a lighthouse that leaves a hold-down while paused starts it, and can come straight back" {
  set_time_limit(12m)
  tab = open_world()
  tab.click("Pause")
  paint(tab, "Hold-down", [:harbor])
  tab.click("Lighthouse")
  tap(tab, Place.tarn.at())
  wait(100ms)
  expect card_of(tab, :harbor).belief() == "It's holding down, and believes nobody."
  expect tab.has_text(css(".summary"), "No loop just now")

  tap(tab, Place.harbor.at())
  look(tab)
  expect gold_places(tab) == [:harbor]
  expect card_of(tab, :harbor).sentences == ["It has the lighthouse."]
  expect card_of(tab, :tarn).sentences == ["It believes it's 5 hops away, by Cairn."]
}

fn is_hold_down_orange(color: Color) -> Bool { color.r > 230 and color.b < 120 }

test "getting the lighthouse ends a hold-down, which stays painted and acts afresh when it leaves" {
  set_time_limit(12m)
  tab = open_fresh_chart()
  paint(tab, "Hold-down", [:harbor])
  tab.click("Lighthouse")
  for place in [Place.tarn, :harbor] { tap(tab, place.at()) }
  expect card_of(tab, :harbor).sentences == ["It has the lighthouse."]
  expect card_of(tab, :harbor).claims == ["Mill says 1", "Market says 1", "Orchard says 1"]

  (mark, ring) = (Place.harbor.at() + vec2(0, 2.5), Place.harbor.at() + vec2(-2.44, -2.44))
  wait(1s)
  look(tab)
  expect gold_places(tab) == [:harbor]
  expect is_hold_down_orange(color_on(tab, mark)) and not is_hold_down_orange(color_on(tab, ring))

  tab.click("Play")
  wait(5s)
  tap(tab, Place.tarn.at())
  wait(1s)
  look(tab)
  expect is_hold_down_orange(color_on(tab, ring))
  wait(7800ms)
  expect card_of(tab, :harbor).belief() == "It's holding down, and believes nobody."
  wait(100ms)
  expect card_of(tab, :harbor).belief().starts_with("It believes it's")
}

test "the 0 moves with the lighthouse in the very next frame, though no tick has passed" {
  set_time_limit(12m)
  tab = open_world()
  tab.click("½×")
  tab.click("Lighthouse")
  tab.set_frame_rate(250)
  wait(100ms)
  tab.set_gpu_drawing(true)
  for place in [Place.tarn, Place.point] {
    tap(tab, place.at())
    wait(4ms)
    expect gold_places(tab) == [place]
  }
}
