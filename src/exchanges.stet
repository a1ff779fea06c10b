// Picks the repeats that are worth a loop. An *exchange* is a stretch of steps that's whole: no
// call in it is closed outside it, no step in it closes a call from outside, and it cuts no block.

import ./runs { find_runs }
import ./steps { Step }

// An exchange of `size` steps that happens `count` times in a row.
pub data Repeat { size: Int, count: Int }

// For each position, the repeat that starts there and covers the most steps. Of two that cover as
// many, it's the one with the shorter exchange. `steps` has to be an exchange itself.
pub fn longest_repeats(steps: [Step]) -> List<Repeat?> {
  ties = Ties.of(steps)
  var longest = List<Repeat?>.filled(steps.size, none)
  for run in find_runs(number_steps(steps, ties)).sorted_by(run => run.period) {
    for start in run.start..=run.end - 2 * run.period {
      count = (run.end - start) / run.period
      covered = if longest[start] is some(best) { best.size * best.count } else { 0 }
      if count * run.period > covered and ties.is_exchange(start, start + run.period) {
        longest[start] = Repeat { size: run.period, count }
      }
    }
  }

  longest
}

// Gives two steps the same number if they're equal and their ties reach as far ahead. So whatever
// has the same numbers as an exchange is an exchange too.
fn number_steps(steps: [Step], ties: Ties) -> List<Int> {
  var seen = Map<(Step, Int), Int>(), numbers = List<Int>()
  for position, step in steps {
    numbers.push(seen.get_or_insert((step, ties.last_tied[position] - position), seen.size))
  }

  numbers
}

// A tie joins two steps that have to stay together: a call and a step that closes it, or a block's
// `begin` and one of its `branch` or `end` steps. A gap has the position of the step after it.
type Ties {
  // For each step, the last one that's tied to it, or else itself.
  last_tied: List<Int>,
  gaps: List<Gap>,
}

// How many ties cross a gap, and the position of the latest step at which one of those starts.
data Gap { crossing: Int, latest_start: Int? }

fn Ties.of(steps: [Step]) -> Ties {
  var last_tied = List.filled_by(steps.size, position => position)
  var starting_less_ending = List.filled(steps.size, 0)
  for (start, end) in list_ties(steps) {
    last_tied[start] = max(last_tied[start], end)
    starting_less_ending[start] += 1
    starting_less_ending[end] -= 1
  }

  var gaps: List<Gap> = [Gap { crossing: 0, latest_start: none }]
  var crossing = 0, starts = List<Int>()
  for position in 0..steps.size {
    crossing += starting_less_ending[position]
    starts.push(position)
    while starts.last() is some(start) and last_tied[start] <= position { _ = starts.pop() }
    gaps.push(Gap { crossing, latest_start: starts.last() })
  }

  Ties { last_tied, gaps }
}

fn list_ties(steps: [Step]) -> List<(Int, Int)> {
  var ties = List<(Int, Int)>(), begins = List<Int>()
  for position, step in steps {
    match step {
      :reply(_, calls_back) | :give_up(_, calls_back) => {
        for distance in calls_back { ties.push((position - distance, position)) }
      }
      :begin(_, _) => begins.push(position)
      :branch(_, _) => ties.push((begins[begins.size - 1], position))
      :end(_) => ties.push((begins.remove(begins.size - 1), position))
      :call(_, _) | :note(_) => {}
    }
  }

  ties
}

// If no tie leads out of the stretch at its end, then those that cross its end also cross its
// start. If there are no more at the start than that, then none leads in either.
fn Ties.is_exchange(self, start: Int, end: Int) -> Bool {
  leads_out = @gaps[end].latest_start is some(latest) and latest >= start
  not leads_out and @gaps[start].crossing == @gaps[end].crossing
}
