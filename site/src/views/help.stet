// A key to the picture, and the list of shortcuts.
import widgets/dialog
import widgets/shortcuts
import ../crosshair
import ../keys

table Sight | title: Str       | meaning: Str {
  junction  | "Junctions"      | "show how many hops they believe they are from the lighthouse. Rest on one to see what it has heard."
  ground    | "The ground"     | "rises and reddens with that belief. Fog covers a junction that knows of no way."
  pulse     | "Pulses"         | "are announcements. One that brings news shows its number."
  direction | "Arrows"         | "point to the neighbor that's believed. A pink one leans on nothing: following it never reaches the lighthouse."
  circle    | "Bright circles" | "are loops in those arrows."
  parcel    | "Parcels"        | "follow the arrows for twenty hops, and then drop on the pile. Waiting uses up hops too."
}

pub view Help(on.close) {
  <dialog.Dialog aria-label="Help" class="help" on.close={on.close()}>
    <h2 tabindex="-1" autofocus>"What you're looking at"</h2>
    <ul>
      for sight in Sight.all {
        <li>
          <i class="sight-{sight.name}"></i><span><b>{sight.title}</b>" {sight.meaning}"</span>
        </li>
      }
    </ul>
    <p class="wide-only">"Tab to the chart to use a tool without a mouse. {crosshair.hint}"</p>
    <shortcuts.Sheet commands={keys.commands} class="wide-only"/>
    <footer><button on.click={on.close()}>"Close"</button></footer>
  </dialog.Dialog>
}
