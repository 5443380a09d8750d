import random
import ./test_helpers/meddling { any_deed }

test "a deed is said to change the world just when it does" (seed: u32) {
  var world = World(), dice = random.new(seed)
  for _ in 0..100 {
    deed = any_deed(world, edit dice)

    // The second time, only a pouring changes anything.
    for _ in 0..2 {
      before = copy world
      world.apply(deed)
      is_same = world.network == before.network and world.traffic.post == before.traffic.post
      expect deed.changes(before) == not is_same
    }
  }
}

test "the cut of a link that doesn't exist changes nothing, and isn't logged" {
  var world = World()
  world.apply(:cut(Link { a: :point, b: :spout }))
  expect world.logbook.entries.is_empty() and world.ripples.is_empty()
}
