// Compares a Writer with a model that follows every way through the blocks separately.

import random { Rng }
import seqdiagram { BlockKind, Outcome, Writer }
import ./helpers { outcomes, pairing }
import ./scripts { Action, Route, deep_actions, nested_actions, perform, random_actions }

data Call { position: Int, route: Route }

// `hidden_at` is the depth of the parallel block whose other branches can't answer the call.
data Waiting { call: Call, hidden_at: Int? = none }

// One way through the blocks is just the calls that are open on it, in the order they were written.
type Way = List<Waiting>

data Block { kind: BlockKind, start: Int, on_entry: List<Way>, finished: List<Way> }

data Model {
  ways: List<Way> = [[]],
  blocks: List<Block> = [],
  size: Int = 0,
  calls: List<Int> = [],
  answered: Set<Int> = Set(),
  given_up: Set<Int> = Set(),
  // For each reply and give-up, the positions of the calls that it closes on some way.
  closed: List<List<Int>> = [],
}

fn can_answer(waiting: Waiting, route: Route) -> Bool {
  waiting.call.route == route and waiting.hidden_at is none
}

fn routes_of(way: Way) -> List<Text> { way.map(waiting => "{waiting.call.route}").sorted() }

fn Model.close(edit self, route: Route, is_reply: Bool) -> Bool {
  if not @ways.all(way => way.any(waiting => can_answer(waiting, route))) { return false }
  var positions = Set<Int>()
  for edit way in @ways {
    newest = way.find_last_where(waiting => can_answer(waiting, route)) else panic("just checked")
    positions.add(way.remove(newest).call.position)
  }

  if is_reply { @answered.add_all(positions) } else { @given_up.add_all(positions) }
  @closed.push(positions.keys().sorted())
  true
}

// Leaves the next parallel branch just as many calls of each route as, on every way, are from
// before the block and still open.
fn Model.hide_branch(edit self, start: Int) {
  var always_there = Map<Route, Int>()
  for route in Set.of(@ways[0].map(waiting => waiting.call.route)) {
    counts = @ways.map(way => {
      way.count(waiting => can_answer(waiting, route) and waiting.call.position < start)
    })

    always_there[route] = counts.min() else panic("there is always a way")
  }

  for edit way in @ways {
    var seen = Map<Route, Int>()
    for edit waiting in way {
      route = waiting.call.route
      if waiting.hidden_at is not none { continue }
      seen.increment(route)
      if seen[route] > always_there[route] { waiting.hidden_at = @blocks.size }
    }
  }
}

// When a parallel block ends, the calls that it hid can be answered again.
fn Model.reveal_branches(edit self) {
  for edit way in @ways {
    for edit waiting in way {
      if waiting.hidden_at == @blocks.size { waiting.hidden_at = none }
    }
  }
}

fn Model.end_branch(edit self, is_last: Bool) -> Bool {
  block = copy (@blocks.last() else return false)
  if block.kind == :parallel {
    @hide_branch(block.start)
    if is_last { @reveal_branches() }
  } else {
    if block.kind == :optional and not is_last { return false }

    // Skipping a block that ends with one branch is a way through it too.
    may_be_skipped = is_last and block.finished.is_empty()
    others = if may_be_skipped { block.on_entry } else { block.finished }
    ways = Set.of(others + @ways).keys()
    if not ways.all(way => routes_of(way) == routes_of(ways[0])) { return false }
    @ways = if is_last { ways } else { block.on_entry }
    @blocks[@blocks.size - 1].finished = ways
  }

  if is_last { _ = @blocks.pop() }
  true
}

fn Model.perform(edit self, action: Action) -> Bool {
  match action {
    :call(route) => {
      @calls.push(@size)
      for edit way in @ways { way.push(Waiting { call: Call { position: @size, route } }) }
    }
    :reply(route) => if not @close(route, is_reply: true) { return false }
    :give_up(route) => if not @close(route, is_reply: false) { return false }
    :note(_) => {}
    :begin(kind) => @blocks.push(Block { kind, start: @size, on_entry: @ways, finished: [] })
    :branch => if not @end_branch(is_last: false) { return false }
    :end => if not @end_branch(is_last: true) { return false }
  }

  @size += 1
  true
}

fn Model.outcome(self, position: Int) -> Outcome {
  if not @answered.has(position) { return :unanswered }
  is_open = @ways.any(way => way.any(waiting => waiting.call.position == position))
  if is_open or @given_up.has(position) { :maybe_unanswered } else { :answered }
}

// Returns the outcomes that the calls had, at each point where the diagram could be finished.
fn compare_with_model(actions: [Action]) -> Set<Outcome> {
  var writer = Writer.new(["A", "B", "C"]), model = Model {}, marks_seen = Set<Outcome>()
  for action in actions {
    expect perform(edit writer, action) == model.perform(action)
    active = writer.active()
    for way in model.ways {
      expect active == Set.of(way.map(waiting => waiting.call.route.callee)).keys().sorted()
    }

    if model.blocks.is_empty() {
      diagram = writer.finish()
      expect pairing(diagram) == model.closed
      marks = outcomes(diagram)
      expect marks == model.calls.map(position => model.outcome(position))
      marks_seen.extend(marks)
    } else {
      expect writer.finish() fails :unclosed_block
    }
  }

  marks_seen
}

// Compares the two on each script that's drawn. Between them, the calls have to have every outcome.
fn compare_on_scripts(seed: u64, draws: Int, draw: fn(edit Rng) -> List<List<Action>>) {
  var rng = random.new(seed), marks_seen = Set<Outcome>()
  for _ in 0..draws {
    for actions in draw(edit rng) { marks_seen.add_all(compare_with_model(actions)) }
  }

  expect marks_seen.size == 3
}

test "refusals, pairing, active participants and marks are right on every way through the blocks" {
  compare_on_scripts(seed: 1, draws: 2000, draw: (edit rng) => [random_actions(edit rng, 40)])
}

test "so they are where blocks that answer and call again are nested in parallel ones" {
  compare_on_scripts(seed: 7, draws: 500, draw: (edit rng) => [nested_actions(edit rng)])
}

test "and where blocks of every kind are nested up to six deep" {
  compare_on_scripts(seed: 12, draws: 1000, draw: (edit rng) => [deep_actions(edit rng)])
}

// Turns about half of the optional blocks into alternatives, which then have one branch.
fn with_lone_alternatives(edit rng: Rng, take actions: List<Action>) -> List<Action> {
  for edit action in actions {
    if action is :begin(:optional) and rng.below(2) == 0 { action = :begin(:alternative) }
  }

  actions
}

test "and wherever an alternative with one branch is nested" {
  compare_on_scripts(seed: 13, draws: 300, draw: (edit rng) => {
    scripts = [nested_actions(edit rng), deep_actions(edit rng)]
    scripts.map(actions => with_lone_alternatives(edit rng, actions))
  })
}

// Follows each reply with an alternative that does nothing, and so adds no way through the blocks.
fn with_idle_alternatives(actions: [Action]) -> List<Action> {
  var padded = List<Action>()
  for action in actions {
    padded.push(action)
    if action is :reply(_) { padded.extend([:begin(:alternative), :branch, :end]) }
  }

  padded
}

test "and where an alternative comes after the reply that left no call open" {
  compare_on_scripts(seed: 14, draws: 300, draw: (edit rng) => {
    [nested_actions(edit rng), deep_actions(edit rng)].map(with_idle_alternatives)
  })
}
