// Plays the lessons one after another, with the same tools that the viewer has.
import ./chart { Place }
import ./deed { Deed }
import ./lessons { Lesson }
import ./rules/announcement { ticks_per_second }
import ./rules/survey
import ./world { World }

pub type Phase = before | during | after

// Each caption stays at least this long, so that it can be read.
const reading_time = 7 * ticks_per_second

// The network has to be calm for this long before the tour moves on.
const calm_time = 3 * ticks_per_second

pub type Tour {
  pub readonly number: Size = 0,
  pub readonly phase: Phase = :before,
  ticks: Int = 0,
  calm_ticks: Int = 0,
}

// The first caption is cut short, so that something happens soon after the page opens.
pub fn Tour.new() -> Tour { Tour { ticks: 2 * ticks_per_second } }

pub fn Tour.lesson(self) -> read Lesson { lessons.all[@number] }

pub fn Tour.caption(self, world: World) -> Text {
  match @phase {
    :before => @lesson().before
    :during => @lesson().during
    :after => "{@lesson().after} {world.logbook.entries.last()?.cost() else ""}"
  }
}

// Call this at each tick, and do the deeds that it returns.
pub fn Tour.step(edit self, world: World) -> List<Deed> {
  @ticks += 1
  @calm_ticks = if world.reading().is_calm() { @calm_ticks + 1 } else { 0 }
  if @ticks < reading_time or @calm_ticks < calm_time { return [] }

  match @phase {
    :before => {
      // A claim that's left over from an earlier lesson would change how this one turns out.
      if not survey.is_up_to_date(world.network) { return [] }
      self = Tour { number: @number, phase: :during }
      [:cut(@lesson().bridge)]
    }
    :during => {
      self = Tour { number: @number, phase: :after }
      []
    }
    :after => @skip()
  }
}

// Sets up the next lesson, whose first caption stays a little longer than the others. Try again
// goes back ten seconds from the cut, and has to find the lesson's remedies there.
pub fn Tour.skip(edit self) -> List<Deed> {
  var deeds: List<Deed> = [:mend(@lesson().bridge)]
  self = Tour { number: (@number + 1) % lessons.all.size, ticks: -3 * ticks_per_second }
  for place in Place.all {
    deeds.push(:paint(place, :wash))
    if place.island == @lesson().bridge.b.island { deeds.push(:paint(place, @lesson().brush)) }
  }

  deeds
}
