// What's going to be done without the viewer: the tour's deeds, or those that are left over from a
// past that was changed.
import ./deed { Deed }
import ./recording { DatedDeed }
import ./rules/announcement { Tick }
import ./tour { Tour }
import ./world { World }

pub type Agenda { pub readonly tour: Tour?, pub readonly to_come: List<DatedDeed> = [] }

// The deeds that come next, how many of them are from `to_come`, and the tour as they leave it.
data Turn { deeds: List<Deed>, left_over: Size = 0, tour: Tour? }

pub fn Agenda.new(take tour: Tour?) -> Agenda { Agenda { tour } }

fn Agenda.next_turn(self, present: World) -> Turn {
  if @to_come.first() is some(next) and next.tick == present.network.now {
    return Turn { deeds: [next.deed], left_over: 1, tour: @tour }
  }

  var playing = @tour else return Turn { deeds: [], tour: none }
  deeds = playing.step(present)
  Turn { deeds, tour: playing }
}

// Returns the next deeds to do in one go, or an empty list once it's time for a tick.
pub fn Agenda.take_due(edit self, present: World) -> List<Deed> {
  Turn { deeds, left_over, tour } = @next_turn(present)
  @to_come.remove_range(0, left_over)
  @tour = tour
  deeds
}

pub fn Agenda.is_edit_due(self, present: World) -> Bool {
  @next_turn(present).deeds.any(deed => deed.is_edit() and deed.changes(present))
}

// Returns the deeds that set up the next lesson.
pub fn Agenda.skip_lesson(edit self, now: Tick) -> List<Deed> {
  if edit @tour is some(playing) { playing.skip(now) } else { [] }
}

pub fn Agenda.end_tour(edit self) { @tour = none }

// The edits and pourings of a discarded future are still to come, but its paintings aren't.
pub fn Agenda.put_back(edit self, discarded: [DatedDeed]) {
  @to_come = discarded.filter(later => later.deed is not :paint(_, _)) + @to_come
}

// Any deed of the viewer's ends the tour, and an edit cancels all that's to come.
pub fn Agenda.give_way_to(edit self, deed: Deed) {
  @end_tour()
  if deed.is_edit() { @to_come.clear() }
}
