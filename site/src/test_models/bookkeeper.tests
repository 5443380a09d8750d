// A slow model of the logbook's rules. It watches a world from outside, and remembers every parcel
// that each entry's trouble has met.
import random
import ../chart { Link, Place }
import ../entry { Entry }
import ../rules/announcement { ticks_per_second }
import ../rules/remedies { Remedy }
import ../test_helpers/meddling { cut_or_mend, meddle }
import ../tools { Tool }
import ../world { World }

// `own` are the junctions that the entry's edits were made at. `promised` is the plain number of
// parcels that it has shown while settled, since its last trouble.
data Page {
  number: Int,
  is_marked: Bool,
  own: List<Place> = [],
  named: Set<Remedy> = Set(),
  met: Set<Int> = Set(),
  dropped: Int = 0,
  promised: Int? = none,
}

// Names the remedies on its own junctions and the mistaken ones, and one link away from any of
// them.
fn Page.look_around(edit self, world: World, mistaken: [Place]) {
  centers = @own + mistaken
  for place in Place.all {
    if not centers.any(center => center == place or world.has_link(Link { a: center, b: place })) {
      continue
    }

    for remedy in Remedy.all {
      if world.mind_at(place).remedies.has(remedy) { @named.add(remedy) }
    }
  }
}

// `closed` are the entries of earlier charts, as they have to stay.
type Bookkeeper {
  world: World = World(),
  pages: List<Page> = [],
  is_timing: Bool = false,
  closed: List<Entry> = [],
}

fn whole_links(world: World) -> Int { world.links().count(link => not world.is_cut(link)) }

// Only a restart changes the network and leaves its links, its lighthouse and its remedies.
fn was_restarted(before: World, after: World) -> Bool {
  after.network != before.network
    and whole_links(after) == whole_links(before)
    and after.network.destination == before.network.destination
    and Place.all.all(place => after.mind_at(place).remedies == before.mind_at(place).remedies)
}

// An edit changes only the ends of its cut, the restarted junction, or the lighthouse's two places.
fn edited_places(before: World, after: World) -> List<Place> {
  Place.all.filter(place => {
    after.network.junctions[place.id()] != before.network.junctions[place.id()]
  })
}

// A cut, a restart or a move starts the timing, and a mend or a new link stops it.
fn Bookkeeper.act(edit self, action: fn(edit World)) {
  before = copy @world
  action(edit @world)
  is_restart = was_restarted(before, @world)
  if whole_links(@world) > whole_links(before) { @is_timing = false }
  if whole_links(@world) < whole_links(before)
      or @world.network.destination != before.network.destination
      or is_restart {
    @is_timing = true
    entry = @world.logbook.entries.last() else panic("a cut, a restart or a move is logged")
    if is_restart or @pages.last()?.number != entry.number {
      @pages.push(Page { number: entry.number, is_marked: not before.reading().is_calm() })
    }

    edit page = @pages[@pages.size - 1]
    page.own.extend(edited_places(before, @world))
    page.look_around(@world, [])
  }

  @compare()
}

fn Bookkeeper.start_over(edit self) {
  @closed = @world.logbook.entries.map(entry => {
    if entry.progress == :settled { entry } else { Entry { ..entry, progress: :interrupted } }
  })

  (@world, @is_timing) = (@world.started_over(), false)
  for edit page in @pages { page.met = Set() }
  @compare()
}

fn Bookkeeper.step(edit self) {
  on_their_way = copy @world.traffic.post.parcels
  @world.step()
  if @is_timing and not @world.reading().is_calm() and edit @pages.last() is some(page) {
    for moving in on_their_way + @world.traffic.post.parcels { page.met.add(moving.serial) }
    page.look_around(@world, @world.reading().mistaken.map(chart.place_of))
    page.promised = none
  }

  for before in on_their_way {
    var moving = copy before
    if moving.advance(@world.network) != :dropped { continue }
    if @pages.find_last_where(page => page.met.has(moving.serial)) is some(latest) {
      @pages[latest].dropped += 1
    }
  }

  @compare()
}

fn Bookkeeper.compare(edit self) {
  expect @world.logbook.entries[..@closed.size] == @closed
  expect @world.logbook.entries.map(entry => (entry.number, entry.dropped))
    == @pages.map(page => (page.number, page.dropped))
  expect @world.logbook.entries.map(entry => entry.title().contains("(began in earlier trouble)"))
    == @pages.map(page => page.is_marked)
  expect @world.logbook.entries.map(entry => entry.remedies)
    == @pages.map(page => Remedy.all.filter(remedy => page.named.has(remedy)))
  @compare_counts()
}

fn Bookkeeper.compare_counts(edit self) {
  waiting = @world.traffic.post.parcels.filter_map(moving => {
    @pages.find_last_where(page => page.met.has(moving.serial))
  })

  for at in @closed.size..@pages.size {
    (entry, count) = (@world.logbook.entries[at], @pages[at].dropped)
    is_settled = entry.progress == :settled
    expect entry.parcels()
      == if is_settled and waiting.has(at) { "at least {count}" } else { "{count}" }

    // A reader can rely on a settled entry's plain number, unless its trouble comes back.
    if @pages[at].promised is some(promised) { expect entry.parcels() == "{promised}" }
    if is_settled { @pages[at].promised = entry.parcels().to_int() }
  }
}

// Few other cuts drop any parcels.
const bridges = chart.links.filter(link => link.is_bridge())

// The next thing is done at once, within a second, within five or within half a minute.
const patiences: List<Int> = [1, ticks_per_second, 5 * ticks_per_second, 30 * ticks_per_second]

test "whatever is done to the chart, the logbook agrees with a slow bookkeeper at every tick" (
  seed: u32,
) {
  set_time_limit(5m)
  var keeper = Bookkeeper {}, dice = random.new(seed)
  for _ in 0..16 {
    if dice.below(8) == 0 { keeper.start_over() }
    (bridge, place) = (bridges[dice.below(bridges.size)], Place.all[dice.below(Place.all.size)])
    keeper.act((edit world) => match dice.below(4) {
      0 => cut_or_mend(edit world, bridge)
      1 => for _ in 0..5 { world.apply(:pour(place)) }
      else => meddle(edit world, edit dice)
    })

    patience = patiences[dice.below(patiences.size)]
    for _ in 0..dice.below(patience) { keeper.step() }
  }
}

// Each remedy goes on just one junction, so that it matters exactly which ones an entry looks at.
fn scatter_remedies(edit world: World, edit dice: random.Rng) {
  for place in Place.all { world.apply(:paint(place, :wash)) }
  for brush in Tool.all.filter(tool => tool.remedy is not none) {
    world.apply(:paint(Place.all[dice.below(Place.all.size)], brush))
  }
}

test "wherever a few remedies are, and whenever they're moved, an entry names just the near ones" (
  seed: u32,
) {
  set_time_limit(5m)
  var keeper = Bookkeeper {}, dice = random.new(seed)
  for _ in 0..16 {
    if dice.below(4) == 0 { keeper.start_over() }
    keeper.act((edit world) => meddle(edit world, edit dice))
    for _ in 0..2 {
      keeper.act((edit world) => scatter_remedies(edit world, edit dice))
      for _ in 0..dice.below(patiences[dice.below(3)]) { keeper.step() }
    }
  }
}
