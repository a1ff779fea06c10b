// Random things to ask of a Writer, of which some will be refused.

import random { Rng }
import seqdiagram { BlockKind, Diagram, Writer }

pub data Route { caller: Text, callee: Text, id: Text? }

pub type Action =
  | call(Route)
  | reply(Route)
  | give_up(Route)
  | note(Text)
  | begin(BlockKind)
  | branch
  | end

// There are few routes, so that a reply often finds its call.
const routes: List<Route> = [
  Route { caller: "A", callee: "B", id: none },
  Route { caller: "C", callee: "B", id: none },
  Route { caller: "A", callee: "B", id: "1" },
  Route { caller: "B", callee: "A", id: none },
  Route { caller: "C", callee: "C", id: none },
]

pub fn random_actions(edit rng: Rng, size: Int) -> List<Action> {
  route_count = rng.between(1, routes.size)
  var actions = List<Action>()
  while actions.size < size {
    route = routes[rng.below(route_count)]
    match rng.below(20) {
      0..=3 => actions.push(:call(route))
      4..=7 => actions.push(:reply(route))
      8 => actions.push(:give_up(route))
      9 => actions.push(:note(route.caller))
      10..=11 => actions.push(:begin(BlockKind.all[rng.below(3)]))
      12..=13 => actions.push(:branch)
      14..=17 => actions.push(:end)
      else => {
        recent = copy actions.last_items(rng.between(1, 6))
        for _ in 0..rng.between(1, 3) { actions.extend(recent) }
      }
    }
  }

  actions
}

// Returns whether the writer accepted the action.
pub fn perform(edit writer: Writer, action: Action) -> Bool {
  {
    match action {
      :call(route) => writer.call(route.caller, route.callee, "ask", route.id)
      :reply(route) => writer.reply(route.callee, route.caller, "tell", route.id)
      :give_up(route) => writer.give_up(route.caller, route.callee, "late", route.id)
      :note(name) => writer.note(name, "hm")
      :begin(:optional) => writer.begin_optional("if")
      :begin(:alternative) => writer.begin_alternative("either")
      :begin(:parallel) => writer.begin_parallel("both")
      :branch => writer.branch("next")
      :end => writer.end()
    }
  } catch _ {
    return false
  }

  true
}

// The last writer that could be finished, along the way through some random actions.
pub fn random_writer(edit rng: Rng) -> Writer {
  var writer = Writer.new(), complete = Writer.new()
  for action in random_actions(edit rng, 60) {
    if not perform(edit writer, action) { continue }
    _ = writer.finish() catch :unclosed_block { continue }
    complete = writer
  }

  complete
}

pub fn random_diagram(edit rng: Rng) -> Diagram { random_writer(edit rng).finish() }
