import ./sample_webs { chain, settled, web }

// The junctions that one parcel sets out from, while the network stands still.
fn journey(edit post: Post, network: Network) -> List<JunctionId> {
  var stops = List<JunctionId>()
  while not post.parcels.is_empty() {
    _ = post.step(network)
    if post.parcels.first() is some(moving) and moving.progress == 0 { stops.push(moving.from) }
  }

  stops
}

fn sent_from(id: JunctionId) -> Post {
  var post = Post()
  post.send(id)
  post
}

test "a parcel follows the directions to the destination" {
  var post = sent_from(3)
  expect journey(edit post, settled(chain)) == [3, 2, 1]
  expect (post.sent, post.delivered, post.dropped) == (1, 1, 0)
}

// A parcel takes a tick to set out, and 18 for each link.
test "parcels that travel together each arrive once, at their own times" {
  var post = Post(), arrivals = List<(Int, Int)>()
  network = settled(chain)
  for from in [3, 1, 0, 2, 1] { post.send(from) }
  for tick in 1..=100 {
    for ending in post.step(network) { arrivals.push((ending.parcel.serial, tick)) }
  }

  expect arrivals == [(2, 1), (1, 19), (4, 19), (3, 37), (0, 55)]
}

test "a parcel in a loop makes twenty hops, and drops" {
  var network = settled(chain), post = sent_from(1)
  network.set_cut(0, 1, true)
  expect journey(edit post, network) == List.filled_by(20, hop => 1 + hop % 2)
  expect (post.sent, post.delivered, post.dropped) == (1, 0, 1)
}

test "a parcel with no way to go uses up its hops by waiting" {
  var post = sent_from(2)
  expect journey(edit post, web(chain)) == List.filled(20, 2)
  expect post.dropped == 1
}

// The leg takes 18 ticks, so its middle is at 9.
test "wherever a cut finds a parcel, it only reaches the far end if it was past the middle" {
  progress = each(0..18)
  var network = settled(chain), post = sent_from(1)
  for _ in 0..=progress { _ = post.step(network) }
  expect (post.parcels[0].progress, post.parcels[0].duration) == (progress, 18)

  network.set_cut(0, 1, true)
  _ = journey(edit post, network)
  expect post.delivered == if progress > 9 { 1 } else { 0 }
}

test "a parcel turns back from a cut, unless it's already past the middle" {
  // The first is back at junction 1 in two ticks, and sets out for 2.
  (ticks, goes_to) = each((3, [1, 2]), (5, [1, 1]), (15, [0, 0]))
  var network = settled(chain), post = sent_from(1)
  for _ in 0..ticks { _ = post.step(network) }
  network.set_cut(0, 1, true)
  for goal in goes_to {
    _ = post.step(network)
    expect post.parcels[0].to == goal
  }
}
