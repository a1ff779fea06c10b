// Keeps a writer's open calls up to date, as its steps and blocks are written.

import ./open_calls { CallKey, OpenCalls }
import ./stacks { OpenCall }
import ./tallies { OpenTallies, Tallies }

pub type Tracker {
  // The calls that a reply could answer now.
  pub readonly open: OpenCalls = OpenCalls.new(),
  is_in_parallel: Bool = false,
  // What the current branch of the innermost parallel block has done. It's empty outside of those.
  tallies: Tallies = Tallies.new(),
}

// All that depends on the way through the blocks. An optional block or an alternative keeps one
// from its start, and an alternative another of what its finished branches left.
pub type Snapshot { pub readonly open: OpenCalls, tallies: OpenTallies }

// What a parallel block holds until it ends.
pub type SetAside {
  // The calls that its finished branches left open. They may not have been made yet when another
  // branch runs, so that one can't answer them.
  pub readonly open: OpenCalls,
  // The tallies of the parallel branch that this block stands in, if there is one.
  outer_tallies: Tallies?,
}

pub fn Tracker.new() -> Tracker { Tracker {} }

pub fn Tracker.push(edit self, key: CallKey, position: Int) {
  proved require every earlier: Int {
    if @open.holds(key, earlier) { earlier < position }
  }

  @open.push(key, position)
  @count_step(key, 1)
}

// Closes the newest call with this key.
pub fn Tracker.pop(edit self, key: CallKey) -> OpenCall? {
  call = try @open.pop(key)
  @count_step(key, -1)
  call
}

// Tallies a step that has just changed the height of this key's stack.
fn Tracker.count_step(edit self, key: CallKey, change: Int) {
  if not @is_in_parallel { return }
  height = @open.count(key)
  @tallies.count_step(key, height - change, height)
}

pub fn Tracker.snapshot(self) -> Snapshot {
  claim identical(result.open, @open)

  Snapshot { open: @open, tallies: @tallies.open }
}

// Starts an alternative's next branch from its snapshot, and returns what this branch left.
pub fn Tracker.rewind(edit self, on_entry: Snapshot) -> Snapshot {
  claim identical(@snapshot(), on_entry) and identical(result, (old self).snapshot())

  Snapshot {
    open: replace(edit @open, copy on_entry.open),
    tallies: replace(edit @tallies.open, copy on_entry.tallies),
  }
}

// Adds the ways through another branch to those through this one.
pub fn Tracker.join(edit self, other: Snapshot) {
  proved require @open.has_same_counts(other.open)

  @open.join(other.open)
  @tallies.join(other.tallies)
}

// Begins a parallel block, and its first branch.
pub fn Tracker.begin_parallel(edit self) -> SetAside {
  outer = replace(edit @tallies, Tallies.new())
  outer_tallies = if @is_in_parallel { some(outer) } else { none }
  set_aside = SetAside { open: OpenCalls.new(), outer_tallies }
  @is_in_parallel = true
  @start_tallies(set_aside)
  set_aside
}

// Ends a branch of the parallel block that began at `start`, and starts its next.
pub fn Tracker.next_parallel_branch(edit self, start: Int, edit set_aside: SetAside) {
  @end_parallel_branch(start, edit set_aside)
  @start_tallies(set_aside)
}

// Ends the last branch of a parallel block, and brings back what was set aside.
pub fn Tracker.end_parallel(edit self, start: Int, edit set_aside: SetAside) {
  @end_parallel_branch(start, edit set_aside)
  @open.append(set_aside.open)
  @is_in_parallel = set_aside.outer_tallies is not none
  @tallies = set_aside.outer_tallies.take() else Tallies.new()
}

fn Tracker.start_tallies(edit self, set_aside: SetAside) {
  @tallies = if set_aside.outer_tallies is some(outer) { outer.nest(@open) } else { Tallies.new() }
}

fn Tracker.end_parallel_branch(edit self, start: Int, edit set_aside: SetAside) {
  if edit set_aside.outer_tallies is some(outer) { outer.count_branch(@tallies, set_aside.open) }
  @open.move_since(start, edit set_aside.open, @tallies)
}
