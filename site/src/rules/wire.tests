const news = Announcement { distance: 3, sequence_number: 1, sent_at: 100 }

fn carrying_news() -> Wire {
  var wire = Wire(7, 40)
  wire.send(news)
  wire
}

test "an announcement is heard when it has crossed, and not a tick before" {
  var wire = carrying_news()
  wire.deliver(139)
  expect wire.heard is none and wire.pulses == [news]
  wire.deliver(140)
  expect wire.heard == news and wire.pulses.is_empty()
}

test "a claim that isn't repeated is forgotten after seven seconds" {
  var wire = carrying_news()
  wire.deliver(140)
  wire.deliver(559)
  expect wire.heard == news
  wire.deliver(560)
  expect wire.heard is none
}

test "a cut loses what was on its way, and mending doesn't bring it back" {
  var wire = carrying_news()
  wire.cut()
  wire.send(news)
  wire.mend()
  wire.deliver(140)
  expect wire.heard is none and not wire.is_cut
}
