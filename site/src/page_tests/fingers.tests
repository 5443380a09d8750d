// Tapping, slashing and holding with a finger.
import random
import shading { Vec2, vec2 }
import test_tabs { BrowserTab, css, wait }
import ../chart { Link, Place }
import ../stage { Stage }
import ../test_helpers/driving {
  open_fresh_chart, open_world, play_for, point_to, press_all, put_finger, resize, slide_finger,
  swipe, tap, window,
}
import ../test_helpers/reading_back { card_of, marks, open_card, rows }
import ../test_helpers/samples { spit_bridge }
import ../test_helpers/viewing { marked_places }

with test_tabs

test "a second finger cuts nothing, though the first can" {
  set_time_limit(12m)
  tab = open_world()
  (above, below) = (spit_bridge.middle() - vec2(0, 6), spit_bridge.middle() + vec2(0, 6))
  (first, second) = (Stage(window).to_window(above), Stage(window).to_window(below))
  put_finger(tab, first)
  put_finger(tab, second, finger: 2)
  slide_finger(tab, second + vec2(20, 0), finger: 2)
  slide_finger(tab, first + vec2(20, 0))
  tab.finger_up(finger: 2)
  wait(100ms)
  expect tab.is_visible("Every junction believes the truth.")

  slide_finger(tab, second)
  wait(100ms)
  expect tab.has_text(css(".summary"), "1 loop.")
}

// Puts a finger on a link, and lifts it a few pixels from there.
fn shaky_tap(tab: BrowserTab, link: Link, slip: Vec2, size: Vec2) {
  down = Stage(size).to_window(link.middle())
  swipe(tab, down, down + slip)
}

fn is_spit_cut_off(tab: BrowserTab, size: Vec2) -> Bool {
  card_of(tab, :dune, size).claims[0] == "Mill is cut off"
}

test "in any window, a finger that slips by a few pixels taps, and one that goes farther slashes" {
  set_time_limit(12m)
  tab = open_world()
  tab.click("Pause")
  for size in [vec2(390, 800), vec2(320, 570), vec2(667, 330), window, vec2(1920, 1080)] {
    resize(tab, size)
    for slip in [vec2(0, 4), vec2(-7, 0), vec2(5, -5)] {
      shaky_tap(tab, spit_bridge, slip, size)
      expect is_spit_cut_off(tab, size)

      // A slash never mends.
      shaky_tap(tab, spit_bridge, slip.normalize_or_zero() * 12, size)
      expect is_spit_cut_off(tab, size)
      shaky_tap(tab, spit_bridge, slip, size)
      expect not is_spit_cut_off(tab, size)
    }
  }
}

// ## Holding one to read a card

const short_phone = vec2(390, 664)

// `at` is in the window's pixels.
fn hold(tab: BrowserTab, at: Vec2, time: Duration) {
  put_finger(tab, at)
  wait(time)
}

test "on a short phone, a finger that's held beside Marram shows its card and cuts nothing" {
  set_time_limit(12m)
  tab = open_fresh_chart(short_phone)
  play_for(tab, 15s)
  for is_past in [false, true] {
    if is_past { tab.type("Timeline", "-300") }
    for (size, offset) in [
      (vec2(375, 553), vec2(0, 4)),
      (short_phone, vec2(0, 6)),
      (short_phone, vec2(12, 0)),
    ] {
      resize(tab, size)
      hold(tab, Stage(size).to_window(Place.marram.at()) + offset, 1s)
      (title, marked) = (open_card(tab)?.title, marked_places(tab, size))
      tab.finger_up()
      expect rows(tab).is_empty() and title == "Marram" and marked == [:marram]
    }
  }

  expect tab.attribute("Timeline", "aria-valuetext") == "5 seconds ago"
  tab.click("Now")
  expect tab.texts(css(".times time")) == ["0:00", "0:15"]
  hold(tab, Stage(short_phone).to_window(spit_bridge.middle()), 100ms)
  tab.finger_up()
  expect rows(tab) == ["Cut Mill–Dune (not settled yet) | None | 0 | 0 | 0"]
}

// The nearest junction within 24 pixels, if there's one.
fn title_near(at: Vec2, stage: Stage) -> Text? {
  gaps = Place.all.map(place => ((stage.to_window(place.at()) - at).length(), Text(place.title)))
  near = gaps.filter(((gap, _)) => gap <= 24).sorted_by(((gap, _)) => (gap * 1000).to_int_clamped())
  near.first()?.1
}

fn any_offset(edit dice: random.Rng, reach: Int) -> Vec2 {
  vec2(F32(dice.below(2 * reach + 1) - reach), F32(dice.below(2 * reach + 1) - reach))
}

// Each spot is on or beside a link, where a tap could do harm. The Spit's are cut, so could be
// mended.
test "wherever a finger is held, it shows the nearest card, and edits neither present nor past" {
  set_time_limit(24m)
  tab = open_fresh_chart()
  for link in chart.links.filter(link => link.b.island == :spit) { tap(tab, link.middle()) }
  play_for(tab, 3s)
  var dice = random.new(1), cards_seen = 0
  for size in [vec2(320, 570), vec2(375, 553), short_phone, vec2(667, 330), window] {
    resize(tab, size)
    stage = Stage(size)
    for _ in 0..16 {
      is_past = dice.below(2) == 0
      tab.type("Timeline", if is_past { "-120" } else { "0" })
      link = chart.links[dice.below(chart.links.size)]
      at = stage.to_window(link.a.at().mix(link.b.at(), F32(dice.float())))
        + any_offset(edit dice, 3)
      hold(tab, at, 600ms)
      expect open_card(tab)?.title == title_near(at, stage)
      if open_card(tab) is not none { cards_seen += 1 }

      slipped = at + any_offset(edit dice, 5)
      slide_finger(tab, slipped)
      expect open_card(tab)?.title == title_near(at, stage)
      tab.finger_up()
      expect marks(tab) == 4 and open_card(tab) is none
      expect tab.attribute("Timeline", "aria-valuetext")
        == if is_past { "2 seconds ago" } else { "Now" }
    }
  }

  expect 60 < cards_seen < 80
}

test "a hold is half a second of real time, at any speed and however slowly the frames come" {
  set_time_limit(12m)
  tab = open_fresh_chart(vec2(520, 800))
  on_bridge = Stage(vec2(520, 800)).to_window(spit_bridge.middle())
  for (speed, frame_rate) in [("3×", 10), ("½×", 10), ("Pause", 1)] {
    tab.click(speed)
    tab.set_frame_rate(frame_rate)
    for (time, edits) in [(490ms, 1), (510ms, 0)] {
      before = marks(tab)
      hold(tab, on_bridge, time)
      tab.finger_up()
      expect marks(tab) == before + edits
    }
  }
}

test "the mouse and the keys still tap however long they're held, and a finger can still slash" {
  set_time_limit(12m)
  tab = open_fresh_chart()
  point_to(tab, spit_bridge.middle())
  tab.pointer_down()
  wait(1s)
  tab.pointer_up()
  expect marks(tab) == 1

  press_all(tab, "shift+left shift+left left left shift+up up up")
  tab.key_down("space")
  wait(1s)
  tab.key_up("space")
  expect marks(tab) == 2

  // A slash shows no card, whether the finger rests before it or after it.
  beside_dune = Stage(window).to_window(Place.dune.at()) + vec2(20, -8)
  hold(tab, beside_dune, 1s)
  expect open_card(tab)?.title == "Dune"
  slide_finger(tab, beside_dune + vec2(0, 28))
  wait(1s)
  expect marks(tab) == 3 and open_card(tab) is none
}

test "on a phone, Help mentions holding" {
  set_time_limit(12m)
  tab = open_fresh_chart(short_phone)
  tab.click("Help")
  expect tab.has_text(css("dialog"), "with Cut, hold a finger near it")
}
