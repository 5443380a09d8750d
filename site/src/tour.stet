// Plays the lessons one after another, with the same tools that the viewer has.
import ./chart { Place }
import ./deed { Deed }
import ./lessons { Lesson }
import ./rules/announcement { Tick, ticks_per_second }
import ./rules/survey
import ./seeking { run_up }
import ./world { World, head_start }

pub type Phase = before | during | after

// Each caption stays at least this long, so that it can be read.
const reading_time = 7 * ticks_per_second

// The network has to be calm for this long before the tour moves on.
const calm_time = 3 * ticks_per_second

// It doesn't move on by itself before the tick `ready_at`.
pub type Tour { pub readonly number: Size = 0, pub readonly phase: Phase = :before, ready_at: Tick }

// The first caption is cut short, so that the cut comes within five seconds of the page's opening.
pub fn Tour.new() -> Tour { Tour { ready_at: head_start + 5 * ticks_per_second - 1 } }

pub fn Tour.lesson(self) -> read Lesson { lessons.all[@number] }

pub fn Tour.caption(self, world: World) -> Text {
  match @phase {
    :before => @lesson().before
    :during => @lesson().during
    :after => "{@lesson().after} {world.logbook.entries.last()?.cost() else ""}"
  }
}

// Call this at each tick, and do the deeds that it returns. A second call then does nothing.
pub fn Tour.step(edit self, world: World) -> List<Deed> {
  now = world.network.now
  if not world.reading().is_calm() { @ready_at = max(@ready_at, now + calm_time) }
  if now < @ready_at { return [] }

  match @phase {
    :before => {
      // A claim that's left over from an earlier lesson would change how this one turns out.
      if not survey.is_up_to_date(world.network) { return [] }
      (@phase, @ready_at) = (:during, now + reading_time)
      [:cut(@lesson().bridge)]
    }
    :during => {
      (@phase, @ready_at) = (:after, now + reading_time)
      []
    }
    :after => @skip(now)
  }
}

// Sets up the next lesson. Its cut waits for a whole run-up, so that Try again finds the lesson's
// remedies already painted.
pub fn Tour.skip(edit self, now: Tick) -> List<Deed> {
  var deeds: List<Deed> = [:mend(@lesson().bridge)]
  self = Tour { number: (@number + 1) % lessons.all.size, ready_at: now + run_up }
  for place in Place.all {
    deeds.push(:paint(place, :wash))
    if place.island == @lesson().bridge.b.island { deeds.push(:paint(place, @lesson().brush)) }
  }

  deeds
}
