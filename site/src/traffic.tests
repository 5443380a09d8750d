import ./chart { Link }
import ./world { World }

test "no parcel is dropped while every route is sound" {
  var world = World()
  for _ in 0..3600 { world.step() }
  expect world.traffic.post.delivered > 500 and world.traffic.post.dropped == 0
}

test "every parcel that's dropped falls for a while, and then lies in the pile" {
  var world = World(), most_in_the_air = 0
  world.set_cut(Link { a: :market, b: :bramble }, true)
  for _ in 0..3000 {
    before = world.traffic.landed()
    world.step()
    expect world.traffic.landed() >= before
    most_in_the_air = max(most_in_the_air, world.traffic.falls.size)
  }

  expect most_in_the_air > 0
  expect world.traffic.landed() == world.traffic.post.dropped > 30
}
