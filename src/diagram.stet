import ./activity { Period }
import ./drawing
import ./expanding { expanded }
import ./figures { Picture }
import ./folding { has_whole_loops, hides_nothing }
import ./loops { Item }
import ./mermaid
import ./steps { Step, is_paired }

// A finished diagram. Only a Writer makes one, so its replies have calls and its blocks have ends.
pub type Diagram { pub readonly participants: List<Text>, pub readonly items: List<Item> }
  claim is_paired(expanded(@items))

internal fn Diagram.of(take participants: List<Text>, take steps: List<Step>) -> Diagram {
  proved require is_paired(steps)
  claim expanded(result.items) == old steps

  var items = List<Item>()
  for step in take steps { items.push(:step(step)) }

  Diagram { participants, items }
}

// Every step in order, with the loops expanded.
pub fn Diagram.steps(self) -> List<Step> {
  claim result == expanded(@items)

  expanding.expand(@items)
}

// Returns the diagram with each back-to-back repeat of an exchange replaced by a counted loop.
pub fn Diagram.fold_loops(self) -> Diagram {
  claim expanded(result.items) == expanded(@items) and result.participants == @participants
  claim has_whole_loops(result.items, expanded(@items))
  claim hides_nothing(result.items, Map(), :exact)

  Diagram { participants: @participants, items: folding.fold(@steps(), :exact) }
}

// Folds as `fold_loops` does, but also takes exchanges that differ only in their values, such as
// ids and amounts. A word that comes straight after one of the `prefixes` is a value too.
pub fn Diagram.fold_alike(self, prefixes: [Str] = []) -> Diagram {
  claim expanded(result.items) == expanded(@items) and result.participants == @participants
  claim has_whole_loops(result.items, expanded(@items))
  claim hides_nothing(result.items, Map(), :alike(prefixes))

  Diagram { participants: @participants, items: folding.fold(@steps(), :alike(prefixes)) }
}

// When each participant is working on a call, in the order that those periods start. Their
// positions are indexes into `steps()`.
pub fn Diagram.active_periods(self) -> List<Period> { activity.periods(@steps()) }

// The diagram as a line-based description, in Mermaid's syntax. With a `max_label_width`, it shows
// the same shortened text as the drawing does.
pub fn Diagram.to_mermaid(self, max_label_width: Int? = none) -> Text {
  mermaid.describe(Picture.of(@participants, @items, max_label_width))
}

// The diagram as a plain text drawing. A lifeline is | where it's idle, and # where it's active.
// Each line of a note or of a message's label is shortened to `max_label_width` columns, not
// counting its mark. A limit under 10 counts as 10.
pub fn Diagram.to_drawing(self, max_label_width: Int? = none) -> Text {
  drawing.draw(Picture.of(@participants, @items, max_label_width))
}
