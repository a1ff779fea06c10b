// Finds every back-to-back repeat in a list of numbers, in O(n log n) time, by Main and Lorentz's
// method: look for the repeats that touch the middle, and then search each half.

// A stretch that repeats every `period` items, at least twice, and that can't be made longer at
// either end. Its last repeat may be partial. The period is the shortest that it has.
pub data Run { start: Int, end: Int, period: Int }

pub fn find_runs(items: [Int]) -> List<Run> {
  var periods = Map<(Int, Int), Int>()
  search(items, 0, items.size, edit periods)
  periods.map((span, period) => Run { start: span.0, end: span.1, period })
}

// Adds the runs that lie within low..high to `periods`, by their start and end.
fn search(items: [Int], low: Int, high: Int, edit periods: Map<(Int, Int), Int>) {
  decreases high - low

  if high - low < 2 { return }
  middle = low + (high - low) / 2
  part = items[low..high]
  ahead = match_lengths(items[middle..high], part)
  behind = match_lengths(items[low..middle].reversed(), part.reversed())

  // If the items around `other` match those around the middle for as far as the two are apart, then
  // that distance is the period of a run.
  for other in low..=high {
    period = (other - middle).abs()
    start = min(other, middle) - behind[high - other]
    end = max(other, middle) + ahead[other - low]
    if period == 0 or end - start < 2 * period { continue }

    // A run that goes on outside this part was found whole in a larger one.
    if start > 0 and items[start - 1] == items[start - 1 + period] { continue }
    if end < items.size and items[end] == items[end - period] { continue }

    edit shortest = periods.get_or_insert((start, end), period)
    shortest = min(shortest, period)
  }

  search(items, low, middle, edit periods)
  search(items, middle, high, edit periods)
}

// For each position in `text`, and for its end, how many items from there on match the start of
// `pattern`. This is the Z algorithm, on the two joined together.
fn match_lengths(pattern: [Int], text: [Int]) -> List<Int> {
  joined = pattern + text
  var lengths = List.filled(joined.size + 1, 0)

  // Of the matches so far, this is the one that reaches furthest.
  var match_start = 0, match_end = 0
  for at in 1..joined.size {
    var length = if at < match_end { min(lengths[at - match_start], match_end - at) } else { 0 }
    while at + length < joined.size and joined[length] == joined[at + length] {
      decreases joined.size - length

      length += 1
    }

    lengths[at] = length
    if at + length > match_end {
      match_start = at
      match_end = at + length
    }
  }

  lengths[pattern.size..].map(length => min(length, pattern.size))
}
