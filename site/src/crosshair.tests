import test_tabs { BrowserTab, css }
import ./viewing { open_world }

with test_tabs

fn press_all(tab: BrowserTab, keys: [Str]) {
  for key in keys { tab.press(key) }
}

test "with the keyboard alone, a viewer can read a card, cut a bridge and see its loop" {
  set_time_limit(12m)
  tab = open_world()
  tab.press("tab")
  expect tab.texts(css(".inspector h2")) == ["Harbor"]
  press_all(tab, ["shift+left", "shift+left", "left", "left", "shift+up", "up", "up", "space"])
  expect tab.is_visible("1 loop. 4 routes lean on nothing, and the count has reached 5.")
  expect tab.is_visible("Take the tour")
}
