fn repeats_every(items: [Int], start: Int, end: Int, period: Int) -> Bool {
  if start < 0 or end > items.size { return false }
  items[start..end - period] == items[start + period..end]
}

// Tries every stretch against the definition of a Run.
fn plain_runs(items: [Int]) -> List<Run> {
  var runs = List<Run>()
  for start in 0..items.size {
    for end in start..=items.size {
      for period in 1..=(end - start) / 2 {
        if not repeats_every(items, start, end, period) { continue }
        can_grow = repeats_every(items, start - 1, end, period)
          or repeats_every(items, start, end + 1, period)

        if not can_grow { runs.push(Run { start, end, period }) }
        break
      }
    }
  }

  runs
}

fn sorted_runs(items: [Int]) -> List<Run> {
  find_runs(items).sorted_by(run => (run.start, run.end))
}

expect sorted_runs([7, 1, 2, 1, 2, 1, 1])
  == [Run { start: 1, end: 6, period: 2 }, Run { start: 5, end: 7, period: 1 }]

test "every list of up to 12 bits has the runs that the definition gives" {
  for size in 0..=12 {
    for bits in 0..(1 << size) {
      items = List.filled_by(size, at => (bits >> at) & 1)
      expect sorted_runs(items) == plain_runs(items)
    }
  }
}

test "so do longer lists that are made of repeats" (pieces: List<(List<u8>, u8)>) {
  var items = List<Int>()
  for (piece, count) in pieces.first_items(6) {
    for _ in 0..count % 4 {
      items.extend(piece.first_items(6).map(item => Int(item % 3)))
    }
  }

  expect sorted_runs(items) == plain_runs(items)
}
