import shading { vec2 }
import test_tabs { BrowserTab, css, wait }
import ./chart { Place }
import ./tools { Tool }
import ./viewing { open_world, point_to, tap }

with test_tabs

fn press_all(tab: BrowserTab, keys: [Str]) {
  for key in keys { tab.press(key) }
}

test "with the keyboard alone, a viewer can read a card, cut a bridge and see its loop" {
  set_time_limit(12m)
  tab = open_world()
  tab.press("tab")
  expect tab.texts(css(".inspector h2")) == ["Harbor"]
  press_all(tab, ["shift+left", "shift+left", "left", "left", "shift+up", "up", "up", "space"])
  expect tab.is_visible("1 loop. 4 routes lean on nothing, and the count has reached 5.")
  expect tab.is_visible("Take the tour")
}

// Both strokes begin at Well, cross the link from Harbor to Mill, and end at Chapel.
fn stroke_by_mouse(tab: BrowserTab) {
  point_to(tab, vec2(73, 48))
  tab.pointer_down()
  for at in [vec2(85, 48), vec2(85, 24)] { point_to(tab, at) }
  tab.pointer_up()
}

// This leaves the crosshair at Harbor, where it began.
fn stroke_by_keys(tab: BrowserTab) {
  tab.focus(css("canvas"))
  press_all(tab, ["shift+left", "left", "left", "left", "down", "down"])
  tab.key_down("space")
  press_all(tab, ["shift+right", "right", "shift+up", "shift+up", "up", "up"])
  tab.key_up("space")
  press_all(tab, ["right", "right", "shift+down", "shift+down"])
}

fn begin_with(tab: BrowserTab, tool: Tool) {
  tab.click("Start over")
  if tool == :wash {
    tab.click("Sequence")
    tap(tab, Place.chapel.at())
  }

  tab.click(tool.label)
}

// Moving the lighthouse puts the junctions in the wrong, and so their remedies in the logbook.
fn outcome(tab: BrowserTab) -> List<Text> {
  point_to(tab, Place.well.at())
  var seen = tab.texts(css(".inspector li, .sent dd"))
  tab.click("Lighthouse")
  tap(tab, Place.tarn.at())
  tab.click("Play")
  wait(100ms)
  tab.click("Pause")
  tab.click("Logbook")
  seen.extend(tab.texts(css("td")))
  tab.click("Close")
  seen
}

test "every tool does by the keys just what it does by the mouse" {
  set_time_limit(12m)
  tab = open_world()
  tab.click("Pause")
  for tool in Tool.all {
    begin_with(tab, tool)
    untouched = outcome(tab)
    begin_with(tab, tool)
    stroke_by_mouse(tab)
    by_mouse = outcome(tab)
    begin_with(tab, tool)
    stroke_by_keys(tab)
    expect outcome(tab) == by_mouse and by_mouse != untouched
  }
}
