import ./activity { Period }
import ./steps { Step }

// A finished diagram. Only a Writer makes one, so its replies have calls.
pub type Diagram { pub readonly participants: List<Text>, pub readonly steps: List<Step> }

internal fn Diagram.of(take participants: List<Text>, take steps: List<Step>) -> Diagram {
  Diagram { participants, steps }
}

// When each participant is working on a call, in the order that those periods start.
pub fn Diagram.active_periods(self) -> List<Period> { activity.periods(@steps) }
