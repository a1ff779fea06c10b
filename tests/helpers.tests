import seqdiagram { Diagram, Outcome }

// The outcome of each call, in order.
pub fn outcomes(diagram: Diagram) -> List<Outcome> {
  diagram.steps().filter_map(step => if step is :call(_, outcome) { outcome } else { none })
}
