// Windows of any size, and browsers that lose their GPU or have none.
import shading { Vec2, vec2 }
import test_tabs { BrowserTab, css, in_row, open_tab, wait }
import ../chart { Place }
import ../stage { Stage }
import ../test_helpers/driving {
  click_middle_of, look, open_fresh_chart, open_world, paint, press_all, resize, tap, window,
}
import ../test_helpers/samples { spit }
import ../test_helpers/viewing { color_on, disc_of, is_inside }
import ../tools { Tool }

with test_tabs

test "a window that's resized is drawn afresh, and its controls stay inside it" {
  set_time_limit(12m)
  tab = open_world()
  for size in [vec2(360, 740), vec2(800, 390), vec2(1024, 1300)] {
    resize(tab, size)
    look(tab)
    expect color_on(tab, vec2(15, 80), size).brightness() < 45
    expect color_on(tab, Place.mill.at(), size).brightness() > 140
    for part in [".tools", ".controls", ".account", ".story", ".timeline"] {
      box = tab.bounding_box(css(part))
      expect box.x >= 0.0 and box.x + box.width <= F64(size.x) and box.y + box.height <= F64(size.y)
    }
  }
}

// Each further digit and its share of a comma widen a figure by no more than this many pixels.
const digit_width = 11.0

fn room_for_account(tab: BrowserTab, size: Vec2) -> F64 {
  (account, controls) = (tab.bounding_box(css(".account")), tab.bounding_box(css(".controls")))
  is_beside = account.y < controls.y + controls.height and controls.y < account.y + account.height
  F64(size.x) - (if is_beside { controls.width } else { 0.0 })
}

test "in any window, the account and the controls stay in sight and off the chart as figures grow" {
  set_time_limit(12m)
  tab = open_world(vec2(360, 740))
  tab.click("3×")
  wait(45s)
  tab.click("Pause")
  expect tab.texts(css(".delivered dd"))[0].starts_with("1,")
  for size in [
    vec2(360, 740), vec2(320, 570), vec2(390, 800), vec2(480, 800), vec2(520, 800), vec2(560, 800),
    vec2(900, 1200), vec2(667, 330), vec2(700, 600), vec2(1001, 520), vec2(1100, 700),
  ] {
    resize(tab, size)
    panels =
      [".account", ".controls", ".tools", ".timeline"].map(part => tab.bounding_box(css(part)))
    for panel in panels {
      expect is_inside(panel, size) and panels.count(other => other.overlaps(panel)) == 1
      expect not panel.overlaps(tab.bounding_box(css(".pile")))
      expect not Place.all.any(place => panel.overlaps(disc_of(place, Stage(size))))
    }

    // After a few hours, three of the figures have two more digits each.
    expect tab.bounding_box(css(".account")).width + 6.0 * digit_width
      <= room_for_account(tab, size)
  }
}

test "each dialog opens at its heading, in any window, however long it is" {
  set_time_limit(12m)
  tab = open_world()
  tab.click("Lighthouse")
  for place in Place.all[..20] { tap(tab, place.at()) }
  for size in [window, vec2(1920, 1080), vec2(800, 390), vec2(320, 570)] {
    resize(tab, size)
    for button in ["Help", "Logbook"] {
      tab.click(button)
      wait(200ms)
      (frame, heading) = (tab.bounding_box(css("dialog")), tab.bounding_box(css("dialog h2")))
      expect is_inside(heading, size) and heading.y >= frame.y
      tab.press("escape")
      wait(300ms)
    }
  }
}

// The tools have their names from 821 wide, and the graph comes down beside them at 1400.
test "all eleven tools are in sight and can be chosen, in any window" {
  set_time_limit(48m)
  tab = open_fresh_chart()
  expect tab.texts(css(".tools span"))[3..6] == ["Parcels", "Restart", "Split horizon"]
  expect tab.attribute("Restart", "data-tip-keys") == "R"
  for size in [
    vec2(320, 570), vec2(390, 800), vec2(820, 700), vec2(821, 700), vec2(1100, 700),
    vec2(1400, 800), vec2(568, 320),
  ] {
    resize(tab, size)
    (row, buttons) = (tab.bounding_box(css(".tools")), tab.bounding_boxes(css(".tools button")))
    expect is_inside(row, size) and buttons.size == 11
    expect not tab.overflows_horizontally(css("html, .tools, .tools button"))
    expect tab.bounding_boxes(css(".tools, .graph, .account")).count(part => part.overlaps(row))
      == 1
    for order, button in buttons {
      expect button.width >= 24.0
      click_middle_of(tab, button)
      expect tab.attribute(Tool.all[order].label, "aria-pressed") == "true"
    }
  }
}

const windows = [
  vec2(390, 800), vec2(820, 700), vec2(820, 1180), vec2(1100, 700), vec2(320, 570), vec2(360, 740),
  vec2(520, 800), vec2(900, 1200), vec2(568, 320), vec2(667, 330), vec2(700, 520), vec2(821, 520),
  vec2(1001, 520), vec2(1920, 1080),
]

fn check_room(tab: BrowserTab) {
  for size in windows {
    resize(tab, size)
    panels = tab.bounding_boxes(css(".timeline, .notices, .tools, .controls, .account"))
    for part in tab.bounding_boxes(css(".timeline, .notices")) {
      expect is_inside(part, size) and panels.count(other => other.overlaps(part)) == 1
      expect not Place.all.any(place => part.overlaps(disc_of(place, Stage(size))))
    }

    expect not tab.overflows_horizontally(css(".timeline, .times, .notices"))
    expect tab.bounding_box("Timeline").width > 150.0
  }

  resize(tab, window)
}

test "the timeline and its longest notices cover no junction and no control, in any window" {
  set_time_limit(12m)
  tab = open_fresh_chart()
  tab.click("Lighthouse")
  for place in [Place.burdock, :bramble] { tap(tab, place.at()) }
  tab.click("Logbook")
  tab.click(in_row("Moved the lighthouse to Burdock (interrupted)", "Try again"))
  paint(tab, "Hold-down", spit)
  expect tab.texts(css(".notices p")) == [
    "This close, a remedy may not take hold in time.",
    "Move the lighthouse to Burdock comes in less than a second",
  ]
  check_room(tab)

  press_all(tab, ". . ,")
  expect tab.is_visible("Less than a second ago") and tab.count(css(".change")) == 2
  check_room(tab)
}

// ## The GPU

test "a tall window turns the chart, and the picture comes back after the GPU is lost" {
  set_time_limit(12m)
  phone = vec2(390, 846)
  tab = open_world(phone)
  tab.lose_gpu(missing_for: 1s)
  wait(2100ms)
  look(tab)
  far = color_on(tab, Place.point.at() + vec2(-4, -1), phone)
  expect far.b > 80 and far.b > far.g + 20
}

test "a browser with no GPU is told so" {
  set_time_limit(12m)
  tab = open_tab("/")
  expect tab.is_visible("This page needs WebGPU.")
}
