test "each parcel has a slot of its own, which rests on the sand or on an earlier parcel" {
  for number in 0..5000 {
    place = slot(F32(number))
    expect number_in(place.x, place.y) == F32(number)
    expect place.y == 0 or number_in(place.x, place.y - 1) < F32(number)
  }
}

test "however many there are, they fit on the sandbar" {
  count = each(1, 2, 26, 31, 500, 100_000)
  heap = Pile(Stage(vec2(1100, 700)), count)
  for number in 0..count {
    expect abs(heap.center_of(number).x - heap.foot.x) + heap.crate_size() / 2 <= widest / 2 + 0.01
  }
}
