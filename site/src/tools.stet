// What the pointer can be: a few tools that change the network, and a brush for each remedy.
import ./rules/remedies { Remedy }

pub table Tool      | label: Str       | keys: Str | remedy: Remedy?    | hint: Str {
  cut               | "Cut"            | "1"       | none               | "Tap a link or slash across it to cut it. Tap it again to mend it."
  split_horizon     | "Split horizon"  | "2"       | :split_horizon     | "Paint junctions that never repeat a route to the neighbor it came from."
  poison_reverse    | "Poison reverse" | "3"       | :poison_reverse    | "Paint junctions that tell the neighbor they rely on that there's no way."
  triggered_updates | "Triggered"      | "4"       | :triggered_updates | "Paint junctions that announce each change at once."
  hold_down         | "Hold-down"      | "5"       | :hold_down         | "Paint junctions that believe nobody for nine seconds after bad news."
  sequence_numbers  | "Sequence"       | "6"       | :sequence_numbers  | "Paint junctions that take a longer way only from a newer announcement."
  wash              | "Wash"           | "7"       | none               | "Wash the remedies off."
}

pub fn Tool.is_brush(self) -> Bool { @remedy is not none or self == :wash }
