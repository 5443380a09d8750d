import shading { vec2 }
import test_tabs { css }
import ../test_helpers/driving { click_middle_of, open_fresh_chart, resize }
import ../test_helpers/viewing { is_inside }

with test_tabs

// The tools have their names from 821 wide, and the graph comes down beside them at 1400.
test "all eleven tools are in sight and can be chosen, in any window" {
  set_time_limit(48m)
  tab = open_fresh_chart()
  expect tab.texts(css(".tools span"))[3..6] == ["Parcels", "Restart", "Split horizon"]
  expect tab.attribute("Restart", "data-tip-keys") == "R"
  for size in [
    vec2(320, 570), vec2(390, 800), vec2(820, 700), vec2(821, 700), vec2(1100, 700),
    vec2(1400, 800), vec2(568, 320),
  ] {
    resize(tab, size)
    (row, buttons) = (tab.bounding_box(css(".tools")), tab.bounding_boxes(css(".tools button")))
    expect is_inside(row, size) and buttons.size == 11
    expect not tab.overflows_horizontally(css("html, .tools, .tools button"))
    expect tab.bounding_boxes(css(".tools, .graph, .account")).count(part => part.overlaps(row))
      == 1
    for order, button in buttons {
      expect button.width >= 24.0
      click_middle_of(tab, button)
      expect tab.attribute(Tool.all[order].label, "aria-pressed") == "true"
    }
  }
}
