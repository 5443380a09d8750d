import random
import ./test_helpers/meddling { meddle }
import ./test_helpers/samples { spit_bridge, testimony_of }
import ./test_models/long_ways { slow_distances, thinned_world }
import ./tools { Brush }
import ./world { World }

// What Dune says just after its bridge is cut, with one brush over it and Marram.
fn dune_after_cut(brush: Brush) -> List<Text> {
  var world = World()
  for place in [Place.dune, Place.marram] { world.apply(:paint(place, brush)) }
  for _ in 0..600 { world.step() }
  world.apply(:cut(spit_bridge))
  testimony_of(world, :dune)
}

test "a junction explains each remedy's effect" {
  expect dune_after_cut(:wash)
    == ["It believes it's 4 hops away, by Marram.", "Mill is cut off", "Marram says 3"]
  expect dune_after_cut(:split_horizon)
    == ["It knows of no way.", "Mill is cut off", "Marram is silent"]
  expect dune_after_cut(:poison_reverse)[2] == "Marram says there's no way"
  expect dune_after_cut(:hold_down)[0] == "It's holding down, and believes nobody."
  expect dune_after_cut(:sequence_numbers)[2] == "Marram says 3 (not trusted)"
}

test "however long the ways are, a card gives the true distance unless its belief does" (
  seed: u32,
) {
  set_time_limit(3m)
  var dice = random.new(seed), world = thinned_world(edit dice)
  distances = slow_distances(world)
  for _ in 0..6 {
    for place in Place.all {
      (said, believed) = (of(world.network, place), world.mind_at(place).route.distance)
      expect said.truth == match distances[place.id()] {
        none => if believed == 16 { none } else { "In truth, there's no way." }
        some(hops) if hops >= 16 => "In truth, it's {hops} hops away, too far to count."
        some(hops) if hops == believed => none
        some(1) => "In truth, it's 1 hop away."
        some(hops) => "In truth, it's {hops} hops away."
      }
    }

    for _ in 0..600 { world.step() }
  }
}

test "whatever has happened, a restarted junction's card lists no claim, and no other changes" (
  seed: u32,
) {
  set_time_limit(3m)
  var world = World(), dice = random.new(seed)
  for _ in 0..12 {
    meddle(edit world, edit dice)
    for _ in 0..dice.below(100) { world.step() }
    (place, before) = (Place.all[dice.below(Place.all.size)], copy world.network)
    world.apply(:restart(place))

    said = of(world.network, place)
    has_lighthouse = place.id() == before.destination
    expect said.belief
      == if has_lighthouse { "It has the lighthouse." } else { "It knows of no way." }
    expect said.claims.size == of(before, place).claims.size
    for heard in said.claims {
      state = if before.is_cut(place.id(), heard.neighbor.id()) { "cut off" } else { "silent" }
      expect heard.text == "{heard.neighbor.title} is {state}" and not heard.is_believed
    }

    for other in Place.all.filter(other => other != place) {
      expect of(world.network, other) == of(before, other)
    }
  }
}
