// The examples in README.md.

import seqdiagram { Writer }

test "a trace is drawn and described as README.md shows" {
  recorded = `
    {"kind": "call", "from": "Web", "to": "Shop", "label": "order", "id": 1}
    {"kind": "call", "from": "Shop", "to": "Bank", "label": "paid yet?", "id": 2}
    {"kind": "reply", "from": "Bank", "to": "Shop", "label": "no", "id": 2}
    {"kind": "call", "from": "Shop", "to": "Bank", "label": "paid yet?", "id": 3}
    {"kind": "reply", "from": "Bank", "to": "Shop", "label": "no", "id": 3}
    {"kind": "reply", "from": "Shop", "to": "Web", "label": "try later", "id": 1}
    {"kind": "call", "from": "Web", "to": "Shop", "label": "bye", "id": 4}
    `

  var writer = Writer.new()
  writer.add_trace(recorded)
  diagram = writer.finish().fold_loops()
  expect diagram.to_drawing() == `
      +-----+           +------+    +------+
      | Web |           | Shop |    | Bank |
      +-----+           +------+    +------+
         | order            |           |
         |----------------->#           |
    += loop [2 times] ======#===========|=====+
    :    |                  # paid yet? |     :
    :    |                  #---------->#     :
    :    |                  #        no #     :
    :    |                  #<- - - - - #     :
    +====|==================#===========|=====+
         |        try later #           |
         |<- - - - - - - - -#           |
         | bye (unanswered) |           |
         |-----------------x#           |
      +-----+           +------+    +------+
      | Web |           | Shop |    | Bank |
      +-----+           +------+    +------+

    `

  expect diagram.to_mermaid() == `
    sequenceDiagram
      participant p1 as Web
      participant p2 as Shop
      participant p3 as Bank
      p1->>p2: order
      activate p2
      loop 2 times
        p2->>p3: paid yet?
        activate p3
        p3-->>p2: no
        deactivate p3
      end
      p2-->>p1: try later
      deactivate p2
      p1-xp2: bye (unanswered)
      activate p2
      deactivate p2

    `
}

test "a refused block is mended and drawn as README.md shows" {
  var writer = Writer.new(), refusal = ""
  writer.call("Web", "Shop", "order")
  writer.begin_alternative("in stock")
  writer.reply("Shop", "Web", "ok")
  writer.branch("too slow")
  writer.end() catch e { refusal = "{e}" }
  writer.give_up("Web", "Shop", "5s")
  writer.end()
  expect refusal == "a call from Web to Shop is left open in one branch and not in another"
  expect writer.finish().to_drawing() == `
      +-----+                    +------+
      | Web |                    | Shop |
      +-----+                    +------+
         | order (may go unanswered) |
         |-------------------------->#
    += alt [in stock] ===============#=====+
    :    |                        ok #     :
    :    |<- - - - - - - - - - - - - #     :
    +. else [too slow] ..............#.....+
    :    |             5s (no reply) #     :
    :    |x- - - - - - - - - - - - - #     :
    +====|===========================|=====+
      +-----+                    +------+
      | Web |                    | Shop |
      +-----+                    +------+

    `
}

test "exchanges that differ in their values are folded as README.md shows" {
  recorded = `
    {"kind": "call", "from": "Shop", "to": "Stock", "label": "GET /users/ann/items/17?n=5"}
    {"kind": "reply", "from": "Stock", "to": "Shop", "label": "200 in 8ms"}
    {"kind": "call", "from": "Shop", "to": "Stock", "label": "GET /users/bob/items/18?n=5"}
    {"kind": "reply", "from": "Stock", "to": "Shop", "label": "200 in 11ms"}
    {"kind": "call", "from": "Shop", "to": "Stock", "label": "GET /users/ann/items/19?n=5"}
    {"kind": "reply", "from": "Stock", "to": "Shop", "label": "200 in 8ms"}
    {"kind": "call", "from": "Shop", "to": "Stock", "label": "GET /users/eve/items/20?n=5"}
    {"kind": "reply", "from": "Stock", "to": "Shop", "label": "503 in 900ms"}
    `

  var writer = Writer.new()
  writer.add_trace(recorded)
  expect writer.finish().fold_alike(["/users/"]).to_drawing() == `
      +------+                                       +-------+
      | Shop |                                       | Stock |
      +------+                                       +-------+
    += loop [3 times] ===================================|=====+
    :     | GET /users/{ann, bob}/items/{17, 18, 19}?n=5 |     :
    :     |--------------------------------------------->#     :
    :     |                           200 in {8ms, 11ms} #     :
    :     |<- - - - - - - - - - - - - - - - - - - - - - -#     :
    +=====|==============================================|=====+
          | GET /users/eve/items/20?n=5                  |
          |--------------------------------------------->#
          |                                 503 in 900ms #
          |<- - - - - - - - - - - - - - - - - - - - - - -#
      +------+                                       +-------+
      | Shop |                                       | Stock |
      +------+                                       +-------+

    `
}
