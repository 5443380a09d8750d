// Working the chart by the keys.
import shading { vec2 }
import test_tabs { BrowserTab, css, wait }
import ../chart { Place }
import ../test_helpers/driving {
  begin_fresh_chart, drag, drag_by_keys, open_world, paint, point_to, press_all, tap,
}
import ../test_helpers/reading_back { card_of, open_card }
import ../tools { Tool }

with test_tabs

test "with the keyboard alone, a viewer can read a card, cut a bridge and see its loop" {
  set_time_limit(12m)
  tab = open_world()
  tab.press("tab")
  expect open_card(tab)?.title == "Harbor" and tab.has_text(css(".hint"), "arrow keys")
  press_all(tab, "shift+left shift+left left left shift+up up up space")
  expect tab.is_visible("1 loop. 4 routes lean on nothing, and the count has reached 5.")
  expect tab.is_visible("Take the tour")
}

// Both strokes begin at Well, cross the link from Harbor to Mill, and end at Chapel.
fn stroke_by_mouse(tab: BrowserTab) { drag(tab, [vec2(73, 48), vec2(85, 48), vec2(85, 24)]) }

// This leaves the crosshair at Harbor, where it began.
fn stroke_by_keys(tab: BrowserTab) {
  tab.focus(css("canvas"))
  press_all(tab, "shift+left left left left down down")
  drag_by_keys(tab, "shift+right right shift+up shift+up up up")
  press_all(tab, "right right shift+down shift+down")
}

// Only a reload empties the logbook.
fn begin_with(tab: BrowserTab, tool: Tool) {
  tab.reload()
  wait(100ms)
  begin_fresh_chart(tab)
  if tool == :wash { paint(tab, "Sequence", [:chapel]) }

  tab.click(tool.label)
}

// Moving the lighthouse puts the junctions in the wrong, and so their remedies in the logbook.
fn outcome(tab: BrowserTab) -> List<Text> {
  var seen = card_of(tab, :well).claims + tab.texts(css(".sent dd"))
  tab.click("Lighthouse")
  tap(tab, Place.tarn.at())
  tab.click("Play")
  wait(100ms)
  tab.click("Pause")
  tab.click("Logbook")
  seen.extend(tab.texts(css("td")))
  tab.click("Close")
  seen
}

test "every tool does by the keys just what it does by the mouse" {
  set_time_limit(192m)
  tab = open_world()
  for tool in Tool.all {
    begin_with(tab, tool)
    untouched = outcome(tab)
    begin_with(tab, tool)
    stroke_by_mouse(tab)
    by_mouse = outcome(tab)
    begin_with(tab, tool)
    stroke_by_keys(tab)
    expect outcome(tab) == by_mouse and by_mouse != untouched
  }
}

test "a stroke is dropped when the chart loses the focus, and the mouse can't join in one" {
  set_time_limit(12m)
  tab = open_world()
  tab.press("tab")
  tab.key_down("space")
  point_to(tab, Place.point.at())
  expect tab.count(css(".crosshair")) == 1

  tab.focus("Pause")
  expect tab.count(css(".crosshair")) == 0
  tab.focus(css("canvas"))
  tab.key_repeat("space")
  press_all(tab, "shift+left shift+left shift+up shift+up")
  tab.key_up("space")
  tab.click("Logbook")
  expect tab.is_visible("Cut a link, and what it costs is written here.")
}
