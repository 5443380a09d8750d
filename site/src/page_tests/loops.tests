// Which lanes burn as loops, read back a pixel at a time.
import shading { Vec2 }
import test_tabs { BrowserTab, css, wait }
import ../arc { Arc }
import ../chart { Link, Place }
import ../test_helpers/driving { look, open_world, tap }
import ../test_helpers/meddling { cut_or_mend }
import ../test_helpers/samples { spit_bridge, tangle, tangle_bridge }
import ../test_helpers/viewing { Color, color_on, run_frames, twin_world }
import ../traffic
import ../world { World }

with test_tabs

// Only a loop is this near to white, and still on the red side of it. A leaning route is dimmer, a
// parcel and its tail are amber, and the spark of a "no way" is violet.
fn is_flame(color: Color) -> Bool { color.r > 250 and 225 < color.b < color.r }

// Points all along a lane, short of the junctions, where other lanes' light falls.
fn points_on(lane: Arc) -> List<Vec2> {
  List.filled_by(17, step => lane.point(0.25 + F32(step) / 32))
}

fn is_burning(tab: BrowserTab, lane: Arc) -> Bool {
  points_on(lane).any(at => is_flame(color_on(tab, at)))
}

// Parcels bunch up in a loop, and a train of them can cover one of its lanes from end to end.
fn is_buried(twin: World, lane: Arc) -> Bool {
  crates =
    twin.traffic.post.parcels.map(moving => traffic.position(moving, twin.lanes, twin.seconds()))
  points_on(lane).all(at => crates.any(crate => (crate - at).length() < 1))
}

// Every step of these loops burns in the last frame that was drawn, and no other link does. One
// step may be out of sight under parcels.
fn check_marks(tab: BrowserTab, twin: World, expected: [List<Place>]) {
  expect twin.network.loops() == expected.map(members => members.map(place => place.id()))
  expect tab.texts(css(".summary"))[0].starts_with("{expected.size} loop")

  var unseen = 0
  for link in chart.links {
    for (from, to) in [(link.a, link.b), (link.b, link.a)] {
      lane = twin.lanes.arc(from.id(), to.id())
      if is_step(twin, expected, from, to) {
        if is_burning(tab, lane) { continue }
        expect is_buried(twin, lane)
        unseen += 1
      } else if not is_step(twin, expected, to, from) {
        expect not is_burning(tab, lane)
      }
    }
  }

  expect unseen <= 1
}

fn is_step(twin: World, among: [List<Place>], from: Place, to: Place) -> Bool {
  among.any(members => members.has(from)) and twin.mind_at(from).route.via == to.id()
}

fn tap_link(tab: BrowserTab, edit twin: World, link: Link) {
  tap(tab, link.middle())
  cut_or_mend(edit twin, link)
}

// Draws the last of these frames.
fn look_after(tab: BrowserTab, edit twin: World, frames: Int) {
  wait(100ms * (frames - 1))
  look(tab)
  run_frames(edit twin, frames)
}

test "long loops burn all the way round, several at once, and go out in the frame that they break" {
  set_time_limit(48m)
  tab = open_world()
  var twin = twin_world()

  // Poison reverse makes the Tangle's loops long, while the Spit has one of two.
  tab.click("Poison reverse")
  for place in tangle {
    tap(tab, place.at())
    twin.apply(:paint(place, :poison_reverse))
  }

  wait(4s)
  run_frames(edit twin, 40)
  tab.click("Cut")
  tap_link(tab, edit twin, tangle_bridge)
  wait(6s)
  run_frames(edit twin, 60)

  // The Spit's bridge is only cut for a moment, or parcels would come to hide its whole loop.
  tap_link(tab, edit twin, spit_bridge)
  look_after(tab, edit twin, 12)
  check_marks(tab, twin, [[:dune, :marram], [:bramble, :nettle, :gorse]])
  look_after(tab, edit twin, 1)
  check_marks(tab, twin, [[:dune, :marram], [:bramble, :nettle]])
  tap_link(tab, edit twin, spit_bridge)

  look_after(tab, edit twin, 172)
  check_marks(tab, twin, [[:bramble, :thistle, :briar, :teasel, :gorse]])
  look_after(tab, edit twin, 1)
  check_marks(tab, twin, [[:thistle, :briar]])
}

test "a loop that's cut goes out in the very next frame, though no tick has passed" {
  set_time_limit(12m)
  tab = open_world()
  var twin = twin_world()
  tap_link(tab, edit twin, spit_bridge)
  wait(1s)
  run_frames(edit twin, 10)

  // While it's paused, the lanes go on bending until they're as round as they get.
  tab.click("Pause")
  wait(3s)
  for _ in 0..180 { twin.ease() }
  (dune, marram) = (Place.dune.id(), Place.marram.id())
  lanes = [twin.lanes.arc(dune, marram), twin.lanes.arc(marram, dune)]
  look(tab)
  expect lanes.all(lane => is_burning(tab, lane))

  tab.set_frame_rate(250)
  wait(100ms)
  tab.set_gpu_drawing(true)
  tap(tab, Link { a: :dune, b: :marram }.middle())
  wait(4ms)
  expect not lanes.any(lane => is_burning(tab, lane))
}
