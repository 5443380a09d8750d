import test_tabs { open_tab, wait }
import ./chart { Place }
import ./viewing { color_on, look, open_world }

with test_tabs

test "the ground is gold at the lighthouse, green two hops away and blue at five" {
  set_time_limit(3m)
  tab = open_world()
  (near, middling, far) = (
    color_on(tab, Place.harbor.at() + vec2(-3, -3)),
    color_on(tab, Place.dune.at() + vec2(0, -3)),
    color_on(tab, Place.point.at() + vec2(-3, -1)),
  )
  expect near.r > near.g > near.b
  expect middling.g > middling.r + 20 and middling.g > middling.b + 20
  expect far.b > far.g + 20 and far.g > far.r + 20

  sea = color_on(tab, vec2(15, 80))
  expect sea.brightness() < 45 and sea.b > sea.r
}

test "a tall window turns the chart, and the picture comes back after the GPU is lost" {
  set_time_limit(3m)
  phone = vec2(390, 800)
  tab = open_world(phone)
  tab.lose_gpu(missing_for: 1s)
  wait(2100ms)
  look(tab)
  far = color_on(tab, Place.point.at() + vec2(-4, -1), phone)
  expect far.b > 80 and far.b > far.g + 20
}

test "a browser with no GPU is told so" {
  tab = open_tab("/")
  expect tab.is_visible("This page needs WebGPU.")
}
