// What the pointer can be: a few tools that change the network, and a brush for each remedy.
import ./rules/remedies { Remedies, Remedy }

pub table Tool      | label: Str       | keys: Str | remedy: Remedy?    | hint: Str {
  cut               | "Cut"            | "1"       | none               | "Tap a link or slash across it to cut it. Tap it again to mend it."
  build             | "Build"          | "2"       | none               | "Drag from one junction to another to link them."
  lighthouse        | "Lighthouse"     | "3"       | none               | "Tap a junction to move the destination there."
  parcels           | "Parcels"        | "4"       | none               | "Hold a junction to pour parcels into it."
  restart           | "Restart"        | "r"       | none               | "Tap a junction to turn it off and on again. It forgets what it has heard."
  split_horizon     | "Split horizon"  | "5"       | :split_horizon     | "Paint junctions that never repeat a route to the neighbor it came from."
  poison_reverse    | "Poison reverse" | "6"       | :poison_reverse    | "Paint junctions that tell the neighbor they rely on that there's no way."
  triggered_updates | "Triggered"      | "7"       | :triggered_updates | "Paint junctions that announce each change at once."
  hold_down         | "Hold-down"      | "8"       | :hold_down         | "Paint junctions that believe nobody for nine seconds after bad news."
  sequence_numbers  | "Sequence"       | "9"       | :sequence_numbers  | "Paint junctions that take a longer way only from a newer announcement."
  wash              | "Wash"           | "0"       | none               | "Wash the remedies off."
}

pub fn Tool.is_brush(self) -> Bool { @remedy is not none or self == :wash }

pub type Brush = Tool where it.is_brush()

// Wash is the brush that has no remedy.
pub fn Brush.leaves(self, had: Remedies) -> Remedies {
  @remedy.map(remedy => had.plus(remedy)) else Remedies {}
}
