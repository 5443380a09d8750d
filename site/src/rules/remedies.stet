// The remedies that can be painted on a junction.

pub type Remedy = split_horizon | poison_reverse | triggered_updates | hold_down | sequence_numbers

// What a junction tells the neighbor that its route came from: the route, nothing, or "no way".
pub type Horizon = open | split | poisoned

pub data Remedies {
  horizon: Horizon = :open,
  triggers_updates: Bool = false,
  holds_down: Bool = false,
  checks_sequence_numbers: Bool = false,
}

pub fn Remedies.has(self, remedy: Remedy) -> Bool {
  match remedy {
    :split_horizon => @horizon == :split
    :poison_reverse => @horizon == :poisoned
    :triggered_updates => @triggers_updates
    :hold_down => @holds_down
    :sequence_numbers => @checks_sequence_numbers
  }
}

// Split horizon and poison reverse answer the same question, so each replaces the other.
spec fn are_rivals(a: Remedy, b: Remedy) -> Bool {
  (a, b) is (:split_horizon, :poison_reverse) | (:poison_reverse, :split_horizon)
}

pub fn Remedies.plus(self, remedy: Remedy) -> Remedies {
  claim result.has(remedy)
  claim every other: Remedy {
    if other != remedy {
      result.has(other) == (@has(other) and not are_rivals(remedy, other))
    }
  }

  match remedy {
    :split_horizon => Remedies { ..self, horizon: :split }
    :poison_reverse => Remedies { ..self, horizon: :poisoned }
    :triggered_updates => Remedies { ..self, triggers_updates: true }
    :hold_down => Remedies { ..self, holds_down: true }
    :sequence_numbers => Remedies { ..self, checks_sequence_numbers: true }
  }
}
