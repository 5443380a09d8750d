// The tour's lessons. Each paints one island and cuts its bridge.
import ./chart { Link }
import ./tools { Brush }

// The bridge's second end is on the island. The three captions are for before the cut, while the
// network is troubled, and when it has settled.
pub data Lesson { bridge: Link, brush: Brush = :wash, before: Text, during: Text, after: Text }

pub const all: List<Lesson> = [
  Lesson {
    bridge: Link { a: :mill, b: :dune },
    before: "Each junction shows how many hops it believes it is from the lighthouse, and knows only what its neighbors announce. Watch the bridge to the Spit.",
    during: "The bridge is gone, but a neighbor still claims a way. That way led over the bridge too. Now they believe each other, and count upward.",
    after: "They only give up at 16, which stands for infinity.",
  },
  Lesson {
    bridge: Link { a: :mill, b: :dune },
    brush: :split_horizon,
    before: "Here's a remedy, called split horizon: never repeat a route back to the neighbor it came from. Now for the same cut.",
    during: "This time there's no echo to believe, so the bad news simply walks down the Spit.",
    after: "There was no loop, and no counting.",
  },
  Lesson {
    bridge: Link { a: :well, b: :anvil },
    brush: :split_horizon,
    before: "The Tripod gets split horizon too, but it has a triangle in it.",
    during: "Nobody repeats a route straight back, but stale claims go round by the third corner. And silence doesn't take back what was already said.",
    after: "Split horizon can't see an echo that comes the long way round.",
  },
  Lesson {
    bridge: Link { a: :market, b: :bramble },
    brush: :poison_reverse,
    before: "Poison reverse doesn't keep quiet. Each junction in the Tangle tells the neighbor it relies on that there's no way.",
    during: "Loops of two break up quickly, but the Tangle has plenty of longer ones.",
    after: "It still counted to infinity.",
  },
  Lesson {
    bridge: Link { a: :market, b: :bramble },
    brush: :triggered_updates,
    before: "With triggered updates, a junction announces each change at once, and doesn't wait for its turn.",
    during: "They're just as wrong as before, only faster.",
    after: "Hurrying shortens the count, but doesn't prevent it.",
  },
  Lesson {
    bridge: Link { a: :orchard, b: :coral },
    before: "The Atoll has no remedy, but it does have a second bridge, by the Long Way.",
    during: "The stale claims look shorter than the real detour, so the count has to climb past it first.",
    after: "The count ended when the truth became the best offer.",
  },
  Lesson {
    bridge: Link { a: :orchard, b: :coral },
    brush: :hold_down,
    before: "With hold-down, a junction that gets bad news believes nobody for nine seconds.",
    during: "The stale claims die out while they wait. But they're ignoring the real detour too.",
    after: "There was no loop, and the price was the wait.",
  },
  Lesson {
    bridge: Link { a: :market, b: :bramble },
    brush: :sequence_numbers,
    before: "Last, sequence numbers. The lighthouse numbers its announcements, and only a newer one can talk a junction into a longer way.",
    during: "An echo is never newer than what it echoes, so nobody falls for one.",
    after: "These junctions can never form a loop. Now pick a tool, and try it yourself.",
  },
]
