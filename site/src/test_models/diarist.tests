// A slow model of going back. It keeps a whole world for every moment, and never replays anything.
import random
import ../chart { Place }
import ../deed { Deed }
import ../notices
import ../seeking { RunUp }
import ../test_helpers/meddling { any_deed, look_alike }
import ../timeline { Timeline }
import ../world { World }

// `deed` is what led to this moment, unless a tick did.
data Page { world: World, deed: Deed? = none }

// The last page is the present, and `open` is the one that's shown.
type Diarist {
  pages: List<Page> = [Page { world: World() }],
  open: Int = 0,
  to_come: List<(Int, Deed)> = [],
}

fn Page.tick(self) -> Int { @world.network.now }

fn Page.follows_edit(self) -> Bool {
  @deed is some(:cut(_) | :mend(_) | :build(_) | :move_lighthouse(_) | :restart(_))
}

fn Diarist.last(self) -> Int { @pages.size - 1 }
fn Diarist.tick_shown(self) -> Int { @pages[@open].tick() }

fn Diarist.write(edit self, take page: Page) {
  @pages.push(page)
  @open = @last()
}

fn is_idle(deed: Deed, before: World) -> Bool {
  var world = copy before
  world.apply(deed)
  look_alike(world, before)
}

// A restart may have nothing to forget when it comes, and then it gets no page.
fn Diarist.is_next_idle(self) -> Bool {
  page = @pages[@last()]
  @to_come.first() is some((tick, deed)) and tick == page.tick() and is_idle(deed, page.world)
}

fn Diarist.write_next(edit self) {
  var world = copy @pages[@last()].world
  if @is_next_idle() {
    _ = @to_come.remove(0)
  } else if @to_come.first() is some((tick, _)) and tick == world.network.now {
    (_, deed) = @to_come.remove(0)
    world.apply(deed)
    @write(Page { world, deed })
  } else {
    world.step()
    @write(Page { world })
  }
}

fn Diarist.drag_to(edit self, tick: Int) {
  @open = @pages.find_last_where(page => page.tick() == tick) else panic("it has passed")
}

fn Diarist.play(edit self) {
  next = @tick_shown() + 1
  while @pages[@last()].tick() < next { @write_next() }
  @drag_to(next)
}

fn Diarist.act(edit self, deed: Deed) {
  var world = copy @pages[@open].world
  if is_idle(deed, world) { return }

  if @open < @last() { world = world.taking_over(@pages[@last()].world.logbook) }
  world.apply(deed)

  while @last() > @open {
    gone = @pages.remove(@last())
    if gone.deed is some(later) and later is not :paint(_, _) {
      @to_come.insert(0, (gone.tick(), later))
    }
  }

  @write(Page { world, deed })
  if @pages[@open].follows_edit() { @to_come = [] }
}

fn Diarist.changed_at(self, at: Int) -> List<Place> {
  if at == 0 or @pages[at].deed is some(:paint(_, _)) { return [] }
  Place.all.filter(place => {
    (was, now) = (@pages[at - 1].world.mind_at(place).route, @pages[at].world.mind_at(place).route)
    was.distance != now.distance or was.via != now.via
  })
}

fn Diarist.is_stop(self, at: Int) -> Bool {
  is_before_edit = if at < @last() {
    @pages[at + 1].follows_edit()
  } else {
    @to_come.first() is some((tick, deed))
      and tick == @pages[at].tick()
      and deed is not :pour(_)
      and not @is_next_idle()
  }

  is_before_edit or @pages[at].follows_edit() or not @changed_at(at).is_empty()
}

fn Diarist.step_back(edit self) {
  limit = max(@tick_shown() - 600, @pages[0].tick())
  for at in reverse 0..@open {
    if @pages[at].tick() >= limit and @is_stop(at) {
      @open = at
      return
    }
  }

  if limit < @tick_shown() { @drag_to(limit) }
}

fn Diarist.step_forward(edit self) {
  limit = @tick_shown() + 600
  if @open == @last() {
    while @is_next_idle() { @write_next() }
    @write_next()
    while not @is_stop(@open) and @tick_shown() < limit { @write_next() }
    return
  }

  @open += 1
  while @open < @last() and not @is_stop(@open) and @pages[@open + 1].tick() <= limit { @open += 1 }
}

// The page just after the edit that began an entry, if that's still in the diary.
fn Diarist.beginning_of(self, entry: Int) -> Int? {
  at = try @pages.find_where(page => page.world.logbook.entries.last()?.number == entry)
  page = @pages[at]
  book = page.world.logbook
  if page.follows_edit() and book.entries.last()?.era == book.era { at } else { none }
}

fn Diarist.try_again(edit self, beginning: Int) -> RunUp {
  wanted = @pages[beginning].tick() - 600
  @drag_to(max(wanted, @pages[0].tick()))
  @open = min(@open, beginning - 1)
  if wanted >= @pages[0].tick() { :full } else { :cut_short }
}

fn Diarist.compare(self, line: Timeline) {
  (shown, present) = (@pages[@open].world, @pages[@last()].world)
  expect look_alike(line.shown(), shown) and look_alike(line.present(), present)
  expect line.present().logbook == present.logbook
  expect (notices.how_long_ago(line) is none) == (@open == @last())
  expect line.changes().map(change => change.place) == @changed_at(@open)
  expect line.agenda.to_come.map(later => (later.tick, later.deed)) == @to_come
}

// A spell of play is within a few ticks, a second or six seconds.
const spells: List<Int> = [3, 60, 360]

test "whatever is done and whenever, the timeline agrees with a diary of every moment" (seed: u32) {
  set_time_limit(5m)
  var diary = Diarist {}, line = Timeline(World(), none), dice = random.new(seed)
  for _ in 0..50 {
    match dice.below(12) {
      0..=2 => for _ in 0..dice.below(spells[dice.below(spells.size)]) {
        diary.play()
        line.tick()
        diary.compare(line)
      }
      3..=6 => {
        deed = any_deed(diary.pages[diary.open].world, edit dice)
        diary.act(deed)
        line.act(deed)
      }
      7 => {
        tick = diary.pages[dice.below(diary.pages.size)].tick()
        diary.drag_to(tick)
        line.look_at(tick)
      }
      8 => {
        diary.step_back()
        line.step_back()
      }
      9 => {
        diary.step_forward()
        line.step_forward()
      }
      10 => {
        diary.open = diary.last()
        line.return_to_present()
      }
      else => {
        entry = dice.below(line.present().logbook.entries.size + 1)
        beginning = diary.beginning_of(entry)
        expect line.can_try_again(entry) == (beginning is not none)
        if beginning is some(at) { expect line.try_again(entry) == diary.try_again(at) }
      }
    }

    line.ease()
    diary.compare(line)
    edits = diary.pages.filter_map(page => if page.follows_edit() { page.deed } else { none })
    expect line.stops.marks.map(mark => mark.deed) == edits
  }
}
