// Random things to ask of a Writer, of which some will be refused.

import random { Rng }
import seqdiagram { BlockKind, Diagram, Writer }

pub data Route { caller: Text, callee: Text, id: Text? }

pub type Action =
  | call(Route)
  | reply(Route)
  | give_up(Route)
  | note(Text)
  | begin(BlockKind)
  | branch
  | end

// There are few routes, so that a reply often finds its call.
const routes: List<Route> = [
  Route { caller: "A", callee: "B", id: none },
  Route { caller: "C", callee: "B", id: none },
  Route { caller: "A", callee: "B", id: "1" },
  Route { caller: "B", callee: "A", id: none },
  Route { caller: "C", callee: "C", id: none },
]

pub fn random_actions(edit rng: Rng, size: Int) -> List<Action> {
  route_count = rng.between(1, routes.size)
  var actions = List<Action>()
  while actions.size < size {
    route = routes[rng.below(route_count)]
    match rng.below(20) {
      0..=3 => actions.push(:call(route))
      4..=7 => actions.push(:reply(route))
      8 => actions.push(:give_up(route))
      9 => actions.push(:note(route.caller))
      10..=11 => actions.push(:begin(BlockKind.all[rng.below(3)]))
      12..=13 => actions.push(:branch)
      14..=17 => actions.push(:end)
      else => {
        recent = copy actions.last_items(rng.between(1, 6))
        for _ in 0..rng.between(1, 3) { actions.extend(recent) }
      }
    }
  }

  actions
}

// Actions whose blocks nest deeply, and all end. Their branches answer calls from before them and
// call again, which is where the ways through the blocks differ most.
pub fn nested_actions(edit rng: Rng) -> List<Action> {
  var script = Script { routes: routes[..rng.between(1, 2)] }
  for _ in 0..rng.below(6) { script.add(:call(script.pick_route(edit rng))) }
  for _ in 0..rng.between(1, 2) { script.add_block(edit rng, 3) }

  // Replies show the order in which the blocks left their calls.
  for _ in 0..rng.below(12) { script.add(:reply(script.pick_route(edit rng))) }
  script.actions
}

// Actions whose blocks nest up to six deep, with any kind at any level. Most are parallel, since
// each of the others multiplies the ways through them. The calls are alike, and there are enough of
// them that a branch often reaches past its own to those from before several blocks.
pub fn deep_actions(edit rng: Rng) -> List<Action> {
  var script = Script { routes: routes[..1] }, forks_left = 4
  for _ in 0..rng.between(3, 10) { script.add(:call(routes[0])) }
  script.add_deep_part(edit rng, rng.between(3, 5), edit forks_left)
  while script.balance[routes[0]] > 0 { script.add_close(edit rng, routes[0]) }
  script.actions
}

// `balance` has each route's accepted calls, less its accepted replies and give-ups.
type Script {
  routes: List<Route>,
  actions: List<Action> = [],
  writer: Writer = Writer.new(),
  balance: Map<Route, Int> = Map(),
}

fn Script.pick_route(self, edit rng: Rng) -> Route { @routes[rng.below(@routes.size)] }

fn Script.add(edit self, action: Action) {
  @actions.push(action)
  if not perform(edit @writer, action) { return }
  if action is :call(route) { @balance.increment(route) }
  if action is :reply(route) | :give_up(route) { @balance[route] -= 1 }
}

fn Script.add_block(edit self, edit rng: Rng, levels: Int) {
  is_parallel = rng.below(3) < levels
  kind: BlockKind = if is_parallel and levels > 1 { :parallel } else { BlockKind.all[rng.below(2)] }
  on_entry = copy @balance
  var target = copy on_entry
  @add(:begin(kind))
  for branch in 0..if kind == :optional { 1 } else { rng.between(2, 3) } {
    if branch > 0 { @add(:branch) }
    if kind == :alternative { @balance = on_entry }
    for _ in 0..rng.between(1, 2) { @add_part(edit rng, levels - 1) }
    if kind == :alternative and branch == 0 { target = @balance }
    if kind != :parallel { @restore(target) }
  }

  @add(:end)
}

fn Script.add_part(edit self, edit rng: Rng, levels: Int) {
  if levels > 0 and rng.below(2) == 0 { return @add_block(edit rng, levels) }
  route = @pick_route(edit rng)
  for _ in 0..rng.below(3) { @add_close(edit rng, route) }
  for _ in 0..rng.below(3) { @add(:call(route)) }
}

fn Script.add_close(edit self, edit rng: Rng, route: Route) {
  @add(if rng.below(8) == 0 { :give_up(route) } else { :reply(route) })
}

// A *fork* is an optional block or an alternative. Half of the innermost parts are forks.
fn Script.add_deep_part(edit self, edit rng: Rng, levels: Int, edit forks_left: Int) {
  is_fork = forks_left > 0 and rng.below(2 * levels + 2) == 0
  if levels == 0 and not is_fork { return @add_part(edit rng, 0) }

  kind: BlockKind = if is_fork { BlockKind.all[rng.below(2)] } else { :parallel }
  if is_fork { forks_left -= 1 }
  on_entry = copy @balance
  @add(:begin(kind))
  for branch in 0..if kind == :optional { 1 } else { rng.between(2, 3) } {
    if branch > 0 { @add(:branch) }
    if levels == 0 or rng.below(2) == 0 { @add_part(edit rng, 0) }
    if levels > 0 {
      @add_deep_part(edit rng, if rng.below(2) == 0 { levels - 1 } else { 0 }, edit forks_left)
    }

    if is_fork { @restore(on_entry) }
  }

  @add(:end)
}

// Calls or replies until the branch may end.
fn Script.restore(edit self, target: Map<Route, Int>) {
  for route in copy @routes {
    missing = (target.get(route) else 0) - (@balance.get(route) else 0)
    for _ in 0..missing.abs() {
      @add(if missing > 0 { :call(route) } else { :reply(route) })
    }
  }
}

// Returns whether the writer accepted the action. A message or a note gets the text of `form`, with
// a word for its kind in place of the *.
pub fn perform(edit writer: Writer, action: Action, form: Str = "*") -> Bool {
  {
    match action {
      :call(route) => writer.call(route.caller, route.callee, form.replace("*", "ask"), route.id)
      :reply(route) => writer.reply(route.callee, route.caller, form.replace("*", "tell"), route.id)
      :give_up(route) =>
        writer.give_up(route.caller, route.callee, form.replace("*", "late"), route.id)
      :note(name) => writer.note(name, form.replace("*", "hm"))
      :begin(:optional) => writer.begin_optional("if")
      :begin(:alternative) => writer.begin_alternative("either")
      :begin(:parallel) => writer.begin_parallel("both")
      :branch => writer.branch("next")
      :end => writer.end()
    }
  } catch _ {
    return false
  }

  true
}

// The last writer that could be finished, along the way through some random actions.
pub fn random_writer(edit rng: Rng) -> Writer {
  var writer = Writer.new(), complete = Writer.new()
  for action in random_actions(edit rng, 60) {
    if not perform(edit writer, action) { continue }
    _ = writer.finish() catch :unclosed_block { continue }
    complete = writer
  }

  complete
}

pub fn random_diagram(edit rng: Rng) -> Diagram { random_writer(edit rng).finish() }

// Some nested actions, up to three times in a row.
pub fn nested_diagram(edit rng: Rng) -> Diagram {
  var writer = Writer.new()
  actions = nested_actions(edit rng)
  for _ in 0..rng.between(1, 3) {
    for action in actions { _ = perform(edit writer, action) }

    // The actions' blocks only end if they start with no open call.
    for route in routes {
      while perform(edit writer, :give_up(route)) {}
    }
  }

  writer.finish()
}

// Random actions that are done in rounds, and those rounds again. Each text has a random form.
pub fn varied_diagram(edit rng: Rng, forms: [Text]) -> Diagram {
  var actions = List<Action>()
  for _ in 0..rng.between(1, 3) {
    part = random_actions(edit rng, rng.between(1, 8))
    for _ in 0..rng.between(1, 3) { actions.extend(part) }
  }

  var writer = Writer.new(), complete = Writer.new()
  for _ in 0..rng.between(1, 3) {
    for action in actions {
      if not perform(edit writer, action, forms[rng.below(forms.size)]) { continue }
      _ = writer.finish() catch :unclosed_block { continue }
      complete = writer
    }
  }

  complete.finish()
}
