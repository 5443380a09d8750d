import shading { vec2 }
import test_tabs { css, wait }
import ../test_helpers/viewing { is_inside, open_paused }

with test_tabs

// The tools have their names from 821 wide, and the graph comes down beside them at 1400.
test "all eleven tools are in sight and can be chosen, in any window" {
  set_time_limit(48m)
  tab = open_paused()
  expect tab.texts(css(".tools span"))[3..6] == ["Parcels", "Restart", "Split horizon"]
  expect tab.attribute("Restart", "data-tip-keys") == "R"
  for (width, height) in [
    (320, 570), (390, 800), (820, 700), (821, 700), (1100, 700), (1400, 800), (568, 320),
  ] {
    tab.resize(width, height)
    wait(100ms)
    (row, buttons) = (tab.bounding_box(css(".tools")), tab.bounding_boxes(css(".tools button")))
    expect is_inside(row, vec2(F32(width), F32(height))) and buttons.size == 11
    expect not tab.overflows_horizontally(css("html, .tools, .tools button"))
    expect tab.bounding_boxes(css(".tools, .graph, .account")).count(part => part.overlaps(row))
      == 1
    for order, button in buttons {
      expect button.width >= 24.0
      tab.point_at(css("html"), button.x + button.width / 2.0, button.y + button.height / 2.0)
      tab.pointer_down()
      tab.pointer_up()
      expect tab.attribute(Tool.all[order].label, "aria-pressed") == "true"
    }
  }
}
