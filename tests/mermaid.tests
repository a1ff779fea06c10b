import random
import seqdiagram { Writer }
import ./helpers { notes, sample }
import ./places { diagram_with_text }
import ./scripts { random_diagram }

test "every kind of step has its statement" {
  expect sample().to_mermaid() == """
    sequenceDiagram
      participant p1 as Web
      participant p2 as Shop
      participant p3 as Bank
      p1->>p2: order (may go unanswered)
      activate p2
      loop 3 times
        p2->>p3: poll
        activate p3
        p3-->>p2: wait
        deactivate p3
      end
      par check
        p2->>p2: sum
        activate p2
        p2-->>p2: 12
        deactivate p2
      and
        opt first time
          Note over p1: spins
        end
      end
      alt paid
        p2-->>p1: ok
        deactivate p2
      else slow
        activate p2
        p2--xp1: 5s (no reply)
        deactivate p2
      end
      p1-xp3: ping (unanswered)
      activate p3
      Note over p3,p2: two<br/>lines
      deactivate p3

    """
}

expect Writer.new().finish().to_mermaid() == "sequenceDiagram\n"

fn as_note(text: Str) -> Text {
  notes([text]).to_mermaid().lines()[2].trim_prefix("  Note over p1: ")
}

expect as_note("a; end #1") == "a#59; end #35;1"
expect as_note("wrap: <b>&%%$$") == "wrap#58; #60;b#62;#38;#37;#37;#36;#36;"
expect as_note("a\r\nend\rend") == `a<br/>end\u{d}end`
expect as_note("né 日本") == "né 日本"
expect as_note("") == "#32;"
expect as_note("  ") == "#32;"

fn first_words(description: Str) -> List<Text> {
  description.lines().map(line => line.words().first() else "")
}

test "no text adds a statement" (text: Text) {
  description = diagram_with_text(text).to_mermaid()
  expect first_words(description) == first_words(diagram_with_text("plain").to_mermaid())
  expect description.chars.all(c => c == '\n' or not c.is_unsafe_to_print())

  // Each semicolon ends a character's code, and so can't end a statement.
  expect description.count(";") == description.count("#")
  for after_hash in description.split('#').list()[1..] {
    expect after_hash.cut(';').0.to_u64() is not none
  }
}

test "read straight down, as Mermaid does, activations and blocks are balanced" {
  var rng = random.new(4)
  for _ in 0..1000 {
    var depths = Map<Text, Int>(), nesting = 0
    for line in random_diagram(edit rng).fold_loops().to_mermaid().lines() {
      match line.words().list() {
        ["activate", id] => depths.increment(id)
        ["deactivate", id] => depths.get_or_insert(id, 0) -= 1
        ["loop" | "opt" | "alt" | "par", ..] => nesting += 1
        ["end"] => nesting -= 1
        else => {}
      }

      expect nesting >= 0 and depths.all((_, depth) => depth >= 0)
    }

    expect nesting == 0 and depths.all((_, depth) => depth == 0)
  }
}
