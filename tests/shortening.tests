import seqdiagram { Writer }
import ./helpers { exchange, notes }
import ./places { diagram_with_text, places_of }
import ./shown { shown_texts }

test "a long label is shortened, and the diagram keeps its whole text" {
  query = "SELECT id, total FROM orders WHERE user_id = 7"
  diagram = exchange(query, "3 rows")
  expect shown_texts(diagram, 20) == ["SELECT id, total ...", "3 rows"]
  expect diagram.to_drawing(max_label_width: 20)
    == exchange("SELECT id, total ...", "3 rows").to_drawing()
  expect diagram.steps()[0] is :call(message, _) and message.label == query
  expect diagram.to_drawing().contains(query)
}

test "a line that just fits is whole, and a limit under 10 counts as 10" {
  diagram = exchange("abcdefghij", "abcdefghijk")
  expect shown_texts(diagram, each(10, 9, 0, -1, Int.min_value())) == ["abcdefghij", "abcdefg..."]
  expect shown_texts(diagram, each(11, Int.max_value())) == ["abcdefghij", "abcdefghijk"]
}

test "a mark doesn't count, and follows the label whole" {
  var writer = Writer.new()
  writer.call("Shop", "Stock", "charge the card")
  writer.give_up("Shop", "Stock", "timed out after 30s")
  expect shown_texts(writer.finish()) == ["charge ... (unanswered)", "timed o... (no reply)"]
}

test "text of my own that looks like a mark does count" {
  expect shown_texts(exchange("ask (unanswered)")) == ["ask (un...", "ok"]
}

test "each line of a note is shortened, but not a name or a block's label" {
  var writer = Writer.new()
  writer.begin_optional("the card has expired")
  writer.note("PaymentGatewayService", "first line is long\nshort\nthird line is long")
  writer.end()
  diagram = writer.finish()
  expect shown_texts(diagram) == ["first l...<br/>short<br/>third l..."]
  whole = each("the card has expired", "PaymentGatewayService")
  expect diagram.to_drawing(10).contains(whole) and diagram.to_mermaid(10).contains(whole)
}

test "wherever a label or a note stands, it's laid out as if I had shortened it myself" {
  place = each(places_of(:label))
  long = diagram_with_text("w".repeat(40), [place])
  short = diagram_with_text("wwwwwww...", [place])
  expect long.to_drawing(10) == short.to_drawing() and long.to_mermaid(10) == short.to_mermaid()
}

test "a name or the label of any block or branch is never shortened" {
  diagram = diagram_with_text("w".repeat(40), [each(places_of(:name) + places_of(:heading))])
  expect diagram.to_drawing(10) == diagram.to_drawing()
  expect diagram.to_mermaid(10) == diagram.to_mermaid()
}

test "a wide character takes two columns, and an accent stays with its letter" {
  expect shown_texts(exchange("注文を確認します", "abcdefe\u{301}ghijk"))
    == ["注文を...", "abcdefe\u{301}..."]
}

test "a control character takes the columns of its spelling, which is never cut" {
  expect shown_texts(exchange("ab\u{1b}cd", "ab\u{1b}cde")) == [`ab\u{1b}cd`, "ab..."]
  expect shown_texts(exchange("a\u{1b}bcde", "\u{202e}abc")) == [`a\u{1b}...`, "..."]
}

test "a backslash is cut as it's shown, whether or not it's spelled out" {
  expect shown_texts(exchange(`\u{1b}`, `abc\x{1b}`)) == [`\u{5c}u...`, "abc..."]
  expect shown_texts(exchange(`my\tmp\users`, "abcdef\\\u{1b}")) == [`my\tmp\...`, `abcdef\...`]
}

test "the description's escapes take no extra room" {
  diagram = exchange("a;b;c;d;e;", "a;b;c;d;e;f")
  expect diagram.to_mermaid(10).lines()[3..] == [
    "  p1->>p2: a#59;b#59;c#59;d#59;e#59;",
    "  activate p2",
    "  p2-->>p1: a#59;b#59;c#59;d...",
    "  deactivate p2",
  ]

  expect diagram.to_drawing(10) == exchange("a;b;c;d;e;", "a;b;c;d...").to_drawing()
}

test "a line in a loop has plain dots if what's left out is the same in every round" {
  expect shown_texts(notes(["load order 17", "load order 17"]).fold_alike()) == ["load or..."]
  expect shown_texts(notes(["1 of the orders", "2 of the orders"]).fold_alike()) == [`{1, 2} ...`]
  expect shown_texts(notes(["n1 1 of the orders", "n1 2 of the orders"]).fold_alike(), 12)
    == [`n1 {1, 2}...`]
}

test "a loop hides no difference, so dots that stand for one are in braces" {
  diagram = notes(["GET /shop/1/item/17?n=5", "GET /shop/2/item/18?n=5"]).fold_alike()
  expect shown_texts(diagram, 34) == [`GET /shop/{1, 2}/item/{17, 18}?n=5`]
  expect shown_texts(diagram, 33) == [`GET /shop/{1, 2}/item/{17, 18}...`]
  expect shown_texts(diagram, each(27..=32)) == [`GET /shop/{1, 2}/item/{...}`]
  expect shown_texts(diagram, 21) == [`GET /shop/{1, 2}{...}`]
  expect shown_texts(diagram, each(15..=20)) == [`GET /shop/{...}`]
  expect shown_texts(diagram, 10) == [`GET /{...}`]
}

test "neither the longest list nor a number of values is cut in two" {
  expect shown_texts(notes(["12345678.0", "12345678F1"]).fold_alike(), each(10..24)) == [`{...}`]
  expect shown_texts(notes(["a 12345678901", "a 12345678902"]).fold_alike()) == [`a {...}`]
}

test "only the lines of a note that differ have their dots in braces" {
  diagram =
    notes(["the same line 1\nanother line 1", "the same line 1\nanother line 2"]).fold_alike()
  expect shown_texts(diagram) == [`the sam...<br/>anoth{...}`]
}

test "braces of my own aren't taken for a difference" {
  expect shown_texts(notes([`1 {3, 4} more`, `2 {3, 4} more`]).fold_alike(), 13)
    == [`{1, 2} {3,...`]
  expect shown_texts(notes([`{"id"=1}`, `{"id"=2}`]).fold_alike()) == [`{"id"{...}`]
}

test "a difference is shown in a loop inside another, and before a mark" {
  var writer = Writer.new()
  for page in 1..=2 {
    writer.note("Shop", "next page of the orders")
    for _ in 0..2 { writer.call("Shop", "Stock", "load the page {page}") }
  }

  expect shown_texts(writer.finish().fold_alike()) == ["next pa...", `load {...} (unanswered)`]
}
