import ./chart { Place }

test "a loop's lanes bow outward whichever way it turns, and straighten when it's gone" {
  var members: Loop = [Place.anvil.id(), Place.kettle.id(), Place.ladle.id()], lanes = Lanes()
  if each(false, true) { members.reverse() }
  middle = (Place.anvil.at() + Place.kettle.at() + Place.ladle.at()) / 3

  for _ in 0..60 { lanes.follow([members]) }
  for (from, to) in steps_of(members) {
    expect (lanes.arc(from, to).point(0.5) - middle).length() > 7.5
  }

  for _ in 0..60 { lanes.follow([]) }
  expect lanes.bows.size == 0
}
