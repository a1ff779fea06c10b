import seqdiagram { Diagram, Item, Writer }
import ./helpers { add_exchange, quoted, trace_line }
import ./shown { shown_outline }

// Shop makes each call to Stock, which answers at once.
fn calls(labels: [Str], answers: [Str] = []) -> Diagram {
  var writer = Writer.new()
  for at, label in labels { add_exchange(edit writer, label, answers.get(at) else "ok") }
  writer.finish()
}

fn has_loop(diagram: Diagram) -> Bool { diagram.items.any(item => item is :repeat(_)) }

test "a trace's exchanges fold though their ids differ, and keep their own labels" {
  var writer = Writer.new()
  for id in 17..=19 {
    writer.add_trace(trace_line("call", "Shop", "Stock", quoted("GET /item/{id}")))
    writer.add_trace(trace_line("reply", "Stock", "Shop", quoted("200 item {id}")))
  }

  diagram = writer.finish()
  folded = diagram.fold_alike()
  expect shown_outline(folded)
    == `loop 3 times | GET /item/{17, 18, 19} | 200 item {17, 18, 19} | end`
  labels = folded.steps().filter_map(step => match step {
    :call(message, _) | :reply(message, _) => message.label
    else => none
  })

  expect labels.join(",")
    == "GET /item/17,200 item 17,GET /item/18,200 item 18,GET /item/19,200 item 19"
  expect folded.fold_loops() == diagram and diagram.items.size == 6 and not has_loop(diagram)
}

test "a failure isn't folded in with the successes, if its status code starts the reply" {
  jobs: List<Str> = ["GET /job/1", "GET /job/2", "GET /job/3"]
  expect shown_outline(calls(jobs, ["503", "503", "200"]).fold_alike())
    == `loop 2 times | GET /job/{1, 2} | 503 | end | GET /job/3 | 200`
  expect shown_outline(calls(jobs, ["status 503", "status 503", "status 200"]).fold_alike())
    == `loop 3 times | GET /job/{1, 2, 3} | status {503, 200} | end`
}

test "three digits that start a call, a give-up or a note are a value" {
  var writer = Writer.new()
  for code in ["200", "503"] {
    writer.call("Shop", "Stock", code)
    writer.give_up("Shop", "Stock", code)
    writer.note("Shop", code)
  }

  expect shown_outline(writer.finish().fold_alike())
    == `loop 2 times | {200, 503} (unanswered) | {200, 503} (no reply) | {200, 503} | end`
}

fn pages(orders: Int) -> Diagram {
  var writer = Writer.new()
  for page in 1..=2 {
    writer.call("Web", "Shop", "GET /orders?page={page}&size=50")
    for order in 1..=orders { add_exchange(edit writer, "load order-{page}{order}") }
    writer.reply("Shop", "Web", "200")
  }

  writer.finish().fold_alike()
}

test "a line in an inner loop shows its values from every round of the outer one" {
  (orders, list) = each((3, `{11, 12, 13, 21, 22, 23}`), (4, `{8 values}`))
  rows = pages(orders).to_drawing().lines().map(row => copy row.trim_chars(ascii_set(" :|#+=")))
  expect rows[3].starts_with("loop [2 times]") and rows[4] == `GET /orders?page={1, 2}&size=50`
  expect rows[6].starts_with("loop [{orders} times]") and rows[7] == "load order-{list}"
  description = pages(orders).to_mermaid()
  expect description.contains(
    "\n  loop 2 times\n    p1->>p2: " + `GET /orders?page={1, 2}#38;size=50`
  )
  expect description.contains("\n    loop {orders} times\n      p2->>p3: load order-{list}\n")
}

test "the items have both the text that's shown and each round's own" {
  diagram = pages(3)
  [:repeat(outer)] = diagram.items else panic("there's one loop")
  [:step(:call(page, _)), :repeat(inner), :step(_)] = outer.body else panic("it holds another")
  [:step(:call(load, _)), :step(_)] = inner.body else panic("that holds one exchange")
  expect page.label == `GET /orders?page={1, 2}&size=50`
  expect load.label == `load order-{11, 12, 13, 21, 22, 23}`
  expect outer.own_texts.keys() == [0] and inner.own_texts.keys() == [0]
  expect outer.own_texts[0] == ["GET /orders?page=1&size=50", "GET /orders?page=2&size=50"]
  expect inner.own_texts[0] == [11, 12, 13, 21, 22, 23].map(order => "load order-{order}")
}

test "UUIDs, hex words and amounts are values" {
  labels: List<Str> = [
    "pay 550e8400-abcd-41d4-a716-446655440000 ref f3a9",
    "pay 123e4567-e89b-12d3-a456-426614174000 ref 77",
  ]

  expect shown_outline(calls(labels, ["12.50 in 8ms", "7 in 11ms"]).fold_alike())
    == `loop 2 times | pay {2 values} ref {f3a9, 77} | {12.50, 7} in {8ms, 11ms} | end`
}

test "versions, extra values and participants keep exchanges apart" {
  prefixes: List<Str> = if each(false, true) { ["/users/", ""] } else { [] }
  expect not has_loop(calls(["GET /v1/cart", "GET /v2/cart"]).fold_alike(prefixes))
  expect not has_loop(calls(["get 1", "get 1 2"]).fold_alike(prefixes))

  var writer = Writer.new()
  for n in 1..=2 {
    writer.call("Shop", "db-{n}", "get {n}")
    writer.reply("db-{n}", "Shop", "ok")
  }

  expect not has_loop(writer.finish().fold_alike(prefixes))
}

test "names are values only after a prefix" {
  diagram = calls(["GET /users/ann", "GET /users/bob"])
  expect not has_loop(diagram.fold_alike())
  expect shown_outline(diagram.fold_alike(["/users/", ""]))
    == `loop 2 times | GET /users/{ann, bob} | ok | end`
}

test "answered calls aren't folded in with unanswered ones" {
  var writer = Writer.new()
  for n in 1..=2 { add_exchange(edit writer, "ping {n}") }
  for n in 3..=4 { writer.call("Shop", "Stock", "ping {n}") }
  expect shown_outline(writer.finish().fold_alike())
    == `loop 2 times | ping {1, 2} | ok | end | loop 2 times | ping {3, 4} (unanswered) | end`
}

test "calls aren't parted from their replies" {
  var writer = Writer.new()
  for id in ["1", "2"] { writer.call("Shop", "Stock", "get {id}", id) }
  for id in each(["1", "2"], ["2", "1"]) { writer.reply("Stock", "Shop", "ok", id) }
  expect not has_loop(writer.finish().fold_alike())
}

fn two_tries(labels: [Str]) -> Diagram {
  var writer = Writer.new()
  for at, label in labels {
    writer.begin_optional(label)
    writer.note("Shop", "try {at + 1}")
    writer.end()
  }

  writer.finish().fold_alike()
}

test "notes have values, and blocks' labels don't" {
  expect shown_outline(two_tries(["slow", "slow"]))
    == `loop 2 times | opt slow | try {1, 2} | end | end`
  expect not has_loop(two_tries(["retry 1", "retry 2"]))
}

test "values are found before control characters are spelled out" {
  folded = calls(["x\u{1b};7", "x\u{1b};07"]).fold_alike()
  expect folded.items is [:repeat(outer)] and outer.count == 2
  expect folded.to_drawing().contains(`x\u{1b};{7, 07}`)
  expect folded.to_mermaid().contains(`x\u{1b}#59;{7, 07}`)
  expect not has_loop(calls(["x\u{1b};7", "x\u{1c};07"]).fold_alike())
  expect not has_loop(calls(["x\u{1b};7", "x\u{1c};7"]).fold_alike())
}

test "awkward text around a list of values is shown as it is in any label" {
  text = each("\n", "\r\n語", "\u{1b}", `\u{`, "\u{fe0f}\u{20e3}", "\u{600}", "\u{202e}", "%%", ";")
  folded = calls(["{text}1{text}", "{text}2{text}"]).fold_alike()
  expect folded.items is [:repeat(_)]

  by_hand = calls([text + `{1, 2}` + text, text + `{1, 2}` + text]).fold_loops()
  expect folded.to_mermaid() == by_hand.to_mermaid() and folded.to_drawing() == by_hand.to_drawing()
}

test "the rules miss what README.md says that they do" {
  prefixes: List<Str> = ["/users/", "cus"]
  (first, second) = each(
    ("x7Qk", "x8Qk"),
    ("deadbeef", "deadbee7"),
    ("/users/ann-lee", "/users/bob-ray"),
    ("/users/josé", "/users/ann"),
    ("cusAnn", "cusBob"),
    ("-5", "5"),
    ("1,200", "900"),
    ("250 rows", "25 rows"),
  )

  expect not has_loop(calls(["get", "get"], [first, second]).fold_alike(prefixes))
  expect shown_outline(calls(["2fa", "e2e", "ec2"]).fold_alike())
    == `loop 3 times | {2fa, e2e, ec2} | ok | end`
}
