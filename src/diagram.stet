import ./steps { Step }

// A finished diagram. Only a Writer makes one, so its replies have calls.
pub type Diagram { pub readonly participants: List<Text>, pub readonly steps: List<Step> }

internal fn Diagram.of(take participants: List<Text>, take steps: List<Step>) -> Diagram {
  Diagram { participants, steps }
}
