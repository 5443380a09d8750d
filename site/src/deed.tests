import random
import ./test_helpers/meddling { any_deed }

test "a deed is said to change the world just when it does" (seed: u32) {
  var world = World(), dice = random.new(seed)
  for _ in 0..100 {
    deed = any_deed(edit dice)

    // The second time, only a pouring changes anything.
    for _ in 0..2 {
      before = copy world
      deed.apply(edit world)
      is_same = world.network == before.network and world.traffic.post == before.traffic.post
      expect deed.changes(before) == not is_same
    }
  }
}
