// Follows who is active, reading a finished diagram from top to bottom.

import ./steps { Step }

// A stretch in which a participant has at least one open call. It starts and ends at the steps with
// these positions, and has no `end` if it lasts beyond the diagram.
pub data Period { participant: Text, start: Int, end: Int? }

// How many calls a participant was working on before a step, and after it.
pub data Change { participant: Text, before: Int, after: Int }

// How many calls each participant is working on. An idle one has no entry.
type Depths = Map<Text, Int>

// `on_entry` has an item for each alternative that we're inside.
pub type Activity { depths: Depths = Map(), on_entry: List<Depths> = [] }

pub fn Activity.new() -> Activity { Activity {} }

pub fn Activity.depth(self, participant: Str) -> Int { @depths.get(participant) else 0 }

// Moves past a step, and returns what it changed.
pub fn Activity.advance(edit self, step: Step) -> List<Change> {
  match step {
    :call(message, _) => return [@add(message.to, 1)]
    :reply(message, _) => return [@add(message.from, -1)]
    :give_up(message, _) => return [@add(message.to, -1)]
    :begin(:alternative, _) => @on_entry.push(@depths)
    // The branch above didn't happen if this one does.
    :branch(:alternative, _) => return @reset_to(@on_entry[@on_entry.size - 1])
    :end(:alternative) => _ = @on_entry.pop()
    :note(_) | :begin(_, _) | :branch(_, _) | :end(_) => {}
  }

  []
}

fn Activity.add(edit self, participant: Str, calls: Int) -> Change {
  before = @depth(participant)
  after = before + calls
  if after == 0 { @depths.swap_remove(participant) } else { @depths[participant] = after }
  Change { participant, before, after }
}

fn Activity.reset_to(edit self, target: Depths) -> List<Change> {
  var changes = List<Change>()
  for participant in Set.of(@depths.keys() + target.keys()) {
    difference = (target.get(participant) else 0) - @depth(participant)
    if difference != 0 { changes.push(@add(participant, difference)) }
  }

  changes
}

// The periods are in the order that they start.
pub fn periods(steps: [Step]) -> List<Period> {
  var activity = Activity.new(), found = List<Period>(), latest = Map<Text, Int>()
  for position, step in steps {
    for change in activity.advance(step) {
      if change.before == 0 {
        latest[change.participant] = found.size
        found.push(Period { participant: change.participant, start: position, end: none })
      } else if change.after == 0 {
        found[latest[change.participant]].end = position
      }
    }
  }

  found
}
