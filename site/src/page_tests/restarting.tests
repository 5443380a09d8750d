// Restarting a junction, as it's done on the page.
import shading { vec2 }
import test_tabs { BrowserTab, css, wait }
import ../chart { Place }
import ../stage { Stage }
import ../test_helpers/driving {
  look, open_fresh_chart, open_fresh_chart_by_keys, paint, play_by_keys, play_for, press_all,
  press_button, put_finger, tab_to, tap, try_again,
}
import ../test_helpers/reading_back { account, card_of, marks, open_card, rows, stop_shown }
import ../test_helpers/samples { spit }
import ../test_helpers/viewing { color_on }

with test_tabs

// With a frame for each tick, it can pause on the very second.
fn creep_to(tab: BrowserTab, time: Str) {
  tab.set_frame_rate(60)
  wait(200ms)
  tab.press("p")
  while tab.texts(css(".times time"))[1] != time { wait(10ms) }
  tab.press("p")
}

test "by the keys alone, a restart starts a loop, which is stepped through and dies out" {
  set_time_limit(48m)
  tab = open_fresh_chart_by_keys()
  play_by_keys(tab, 20s)
  tab.press("r")
  expect tab.has_text(css(".hint"), "Restart. Tap a junction to turn it off and on again.")
  tab_to(tab, css("canvas"), "shift+tab")
  press_all(tab, "shift+left shift+left shift+left left left shift+up shift+up space")
  expect open_card(tab)?.belief() == "It knows of no way."
  expect open_card(tab)?.claims == ["Mill is silent", "Marram is silent"]
  press_all(tab, "shift+left left left up up")
  expect open_card(tab)?.belief() == "It believes it's 3 hops away, by Dune."
  expect account(tab) == "208 = 189 + 19 + 0"

  for (time, change) in [
    ("0:20.52", "Dune: was no way, now 4 by Marram"),
    ("0:20.95", "Marram: was 3 by Dune, now 5 by Shingle"),
    ("0:21.73", "Dune: was 4 by Marram, now 2 by Mill"),
  ] {
    tab.press(".")
    expect stop_shown(tab) == [time, change] and tab.has_text(css(".summary"), "1 loop.")
  }

  play_by_keys(tab, 18200ms)
  creep_to(tab, "0:40")
  expect stop_shown(tab) == ["0:40"] and account(tab) == "407 = 387 + 20 + 0"
  expect tab.is_visible("Every junction believes the truth.")
  press_button(tab, "Logbook")
  expect tab.texts(css("td")) == ["Restarted Dune", "None", "5", "2", "0", "Try again"]
}

test "a restart has a ring and a mark, and is announced when it's tried again" {
  set_time_limit(48m)
  tab = open_fresh_chart()
  play_for(tab, 20s)
  tab.click("Restart")
  tap(tab, Place.dune.at())
  look(tab)
  (ring, beyond) = (Place.dune.at() + vec2(0, -4.7), Place.dune.at() + vec2(0, -8))
  expect color_on(tab, ring).brightness() > 160 and color_on(tab, beyond).brightness() < 100
  expect tab.count(css(".mark.begins-trouble")) == 1

  play_for(tab, 20s)
  try_again(tab)
  paint(tab, "Split horizon", spit)
  expect tab.texts(css(".announcement")) == ["Restart Dune comes in 10 seconds"]
  play_for(tab, 30s)
  expect account(tab) == "405 = 385 + 20 + 0"
  expect rows(tab)
    == ["Restarted Dune | Split horizon | 5 | 0 | 0", "Restarted Dune | None | 5 | 2 | 0"]
}

test "on a phone, two taps of a finger restart the lighthouse once, however long it's held" {
  set_time_limit(48m)
  phone = vec2(390, 800)
  tab = open_fresh_chart(phone)
  play_for(tab, 20s)
  tab.tap("Restart")
  harbor = Stage(phone).to_window(Place.harbor.at())
  put_finger(tab, harbor)
  tab.finger_up()
  card = card_of(tab, :harbor, phone)
  expect card.belief() == "It has the lighthouse."
  expect card.claims == ["Mill is silent", "Market is silent", "Orchard is silent"]

  put_finger(tab, harbor)
  play_by_keys(tab, 5s)
  tab.finger_up()
  play_for(tab, 15s)
  expect marks(tab) == 1 and rows(tab) == ["Restarted Harbor | None | 0 | 0 | 0"]
  expect account(tab) == "407 = 387 + 20 + 0"
}
