// A key to the picture, the limits on building, how to go back, and the list of shortcuts.
import widgets/dialog
import widgets/shortcuts
import ../chart
import ../crosshair
import ../keys

table Sight | title: Str       | meaning: Str {
  junction  | "Junctions"      | "show how many hops they believe they are from the lighthouse. Rest on one to see what it has heard, or with Cut, hold a finger near it."
  ground    | "The ground"     | "rises and reddens with that belief. Fog covers a junction that knows of no way."
  pulse     | "Pulses"         | "are announcements. One that brings news shows its number."
  direction | "Arrows"         | "point to the neighbor that's believed. A pink one leans on nothing: following it never reaches the lighthouse."
  circle    | "Bright circles" | "are loops in those arrows."
  parcel    | "Parcels"        | "follow the arrows for twenty hops, and then drop on the pile. Waiting uses up hops too."
}

table Topic | title: Str          | advice: Str {
  looking   | "The timeline"      | "has the last five minutes, with a mark for each cut, mend, build, restart or move. Drag it to see a moment as it was. Play shows it all again, and Now returns to the present."
  stepping  | "The steps"         | "go back or forward to the nearest edit or change of belief, ten seconds at most. The junctions that changed are ringed and listed."
  changing  | "Changing the past" | "makes that moment the present. After painting, washing or pouring, the later edits and pourings still come. An edit of your own cancels them. The logbook keeps every entry."
  retrying  | "Try again"         | "in the logbook goes back to ten seconds before an entry began. Paint a remedy and press Play, and the same cut comes at the same moment."
}

pub view Help(on.close) {
  <dialog.Dialog aria-label="Help" class="help" on.close={on.close()}>
    <h2 tabindex="-1" autofocus>"What you're looking at"</h2>
    <ul>
      for sight in Sight.all {
        <li>
          <i class="sight-{sight.name}"></i><span><b>{sight.title}</b>" {sight.meaning}"</span>
        </li>
      }
    </ul>
    <h3>"Building"</h3>
    <p>
      "A new link can be up to {chart.longest_link} units long, which is about a third of the chart's length of {chart.size.x}. It has to pass at least {chart.least_clearance} units from the middle of every other junction."
    </p>
    <h3>"Going back"</h3>
    for topic in Topic.all {
      <p><b>{topic.title}</b>" {topic.advice}"</p>
    }
    <p class="wide-only">
      "Tab to the chart to use a tool without a mouse. {crosshair.hint} On the timeline, the arrow keys move by a second."
    </p>
    <shortcuts.Sheet commands={keys.commands} class="wide-only"/>
    <footer><button on.click={on.close()}>"Close"</button></footer>
  </dialog.Dialog>
}
