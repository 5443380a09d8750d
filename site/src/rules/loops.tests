test "a road that ends has no loop" {
  expect find([]).is_empty()
  expect find([none, 0, 1, 1]).is_empty()
}

test "a junction that only leads into a loop isn't part of it" {
  expect find([1, 2, 3, 2]) == [[2, 3]]
}

test "each loop is found once, in the order that a parcel goes round it" {
  expect find([3, none, 0, 2, 5, 4]) == [[0, 3, 2], [4, 5]]
}

test "the steps that are marked go once round each loop, and along nothing that leads into one" {
  expect all_steps([3, none, 0, 2, 5, 4, 0, 1]) == [(0, 3), (3, 2), (2, 0), (4, 5), (5, 4)]
}

type SmallId = Int where 0 <= it < 6

fn comes_back(directions: [JunctionId?], start: JunctionId) -> Bool {
  var at = start
  for _ in directions {
    at = directions[at] else return false
    if at == start { return true }
  }

  false
}

test "a junction is in one loop if a parcel would come back to it, and otherwise in none" (
  drawn: [SmallId?; 6],
) {
  directions = drawn.map(next => next.map(id => JunctionId(id)))
  loops = find(directions)
  for id in 0..6 {
    expect loops.count(found => found.has(id)) == if comes_back(directions, id) { 1 } else { 0 }
  }
}
