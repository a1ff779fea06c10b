import random
import seqdiagram { Item, Step, Writer }
import /src/wholeness { check_whole, find_last_closers }
import ./helpers { is_whole }
import ./scripts { nested_diagram, random_diagram }

// Writes a step for each character. A lower-case letter is a call with that letter as its label and
// id, and the same in upper case is its reply. A digit is a note, and [|] is an alternative.
fn write(script: Str) -> Writer {
  var writer = Writer.new()
  for c in script.chars {
    match c {
      'a'..='z' => writer.call("client", "server", "{c}", id: "{c}")
      'A'..='Z' => writer.reply("server", "client", "{c}", id: "{c.lower_ascii()}")
      '[' => writer.begin_alternative("")
      '|' => writer.branch("")
      ']' => writer.end()
      else => writer.note("client", "{c}")
    }
  }

  writer
}

fn outline(items: [Item]) -> Text {
  var text = ""
  for item in items {
    match item {
      :repeat(inner) => text.add("({outline(inner.body)})x{inner.count} ")
      :step(:call(message, _) | :reply(message, _) | :give_up(message, _)) =>
        text.add(message.label)
      :step(:note(note)) => text.add(note.text)
      :step(:begin(_, _)) => text.add("[")
      :step(:branch(_, _)) => text.add("|")
      :step(:end(_)) => text.add("]")
    }
  }

  text.trim()
}

fn folded(script: Str) -> Text { outline(write(script).finish().fold_loops().items) }

expect folded("") == ""
expect folded("aAbBaA") == "aAbBaA"
expect folded("aAaAaA") == "(aA)x3"
expect folded("abBbBA") == "a(bB)x2 A"
expect folded("abBbBAabBbBA") == "(a(bB)x2 A)x2"
expect folded("abABabAB") == "(abAB)x2"

// The longer repeat wins, and what's left of a last, partial repeat stays outside the loop.
expect folded("112112") == "((1)x2 2)x2"
expect folded("121121") == "(121)x2"
expect folded("12121") == "(12)x2 1"

// Retries fold, but not together with the one that got through.
expect folded("aaaaA") == "(a)x3 aA"

// Calls aren't parted from their replies.
expect folded("aaaAAA") == "aaaAAA"
expect folded("a1Aa1Aa2A") == "(a1A)x2 a2A"
expect folded("a2Aa1Aa1A") == "a2A(a1A)x2"

// Blocks fold whole, and so does what's inside one branch.
expect folded("a[A|1A]a[A|1A]") == "(a[A|1A])x2"
expect folded("[1|1|1|1]") == "[1|1|1|1]"
expect folded("[[[aAaA|1]]]") == "[[[(aA)x2 |1]]]"

test "exchanges fold even though each has its own id" {
  var writer = Writer.new()
  for id in 0..3 {
    writer.call("A", "B", "ask", id: "{id}")
    writer.reply("B", "A", "tell", id: "{id}")
  }

  expect outline(writer.finish().fold_loops().items) == "(asktell)x3"
}

test "a repeat stays out of the loop if one of its calls is closed later" {
  // Each block answers the `a` before it and calls again, or leaves it open.
  var writer = write("a[Aa|]a[Aa|]a[Aa|]")
  writer.give_up("client", "server", "!", id: "a")
  expect outline(writer.finish().fold_loops().items) == "(a[Aa|])x2 a[Aa|]!"
}

// Folds by trying every size of exchange at every step.
fn plain_outline(steps: [Step]) -> Text {
  var text = "", at = 0
  while at < steps.size {
    var best_size = 0, best_count = 0
    for size in 1..=steps.size - at {
      var count = 0
      while steps[at + count * size..].first_items(size) == steps[at..at + size]
          and is_whole(steps, at + count * size, at + (count + 1) * size) {
        count += 1
      }

      if count >= 2 and size * count > best_size * best_count {
        best_size = size
        best_count = count
      }
    }

    if best_count == 0 {
      text.add(outline([:step(steps[at])]))
      at += 1
    } else {
      text.add("({plain_outline(steps[at..at + best_size])})x{best_count} ")
      at += best_size * best_count
    }
  }

  text.trim()
}

test "random diagrams fold as they would by trying everything, and expand to what they were" {
  var rng = random.new(3), with_loops = 0
  for _ in 0..1000 {
    diagram = random_diagram(edit rng)
    short = diagram.fold_loops()
    expect outline(short.items) == plain_outline(diagram.steps())
    expect short.steps() == diagram.steps()
    expect short.fold_loops() == short
    if short != diagram { with_loops += 1 }
  }

  expect with_loops > 200
}

test "so do repeats of deeply nested blocks" {
  var rng = random.new(8), with_loops = 0
  for _ in 0..200 {
    diagram = nested_diagram(edit rng)
    short = diagram.fold_loops()
    expect outline(short.items) == plain_outline(diagram.steps())
    if short != diagram { with_loops += 1 }
  }

  expect with_loops > 50
}

test "the check before folding passes exactly the stretches that are whole" {
  var rng = random.new(9)
  for _ in 0..200 {
    steps = random_diagram(edit rng).steps()
    last_closers = find_last_closers(steps)
    for start in 0..steps.size {
      for end in start..=steps.size {
        expect check_whole(steps, last_closers, start, end) == is_whole(steps, start, end)
      }
    }
  }
}
