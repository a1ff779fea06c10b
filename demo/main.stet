// Documents a checkout. The shop's talk with the bank comes from a recorded trace, and the rest is
// written by hand.
import seqdiagram { Diagram, Writer }

const recorded: Str = embed "checkout.jsonl"

fn checkout() -> Diagram {
  var writer = Writer.new()
  writer.call("Browser", "Shop", "POST /checkout")
  writer.add_trace(recorded)

  writer.begin_alternative("paid")
  writer.begin_parallel("ship")
  writer.call("Shop", "Depot", "reserve")
  writer.reply("Depot", "Shop", "reserved")
  writer.branch("record")
  writer.call("Shop", "Shop", "save order")
  writer.reply("Shop", "Shop", "saved")
  writer.end()
  writer.reply("Shop", "Browser", "201 Created")
  writer.branch("declined")
  writer.note("Shop", "The cart\nis kept")
  writer.reply("Shop", "Browser", "402 Declined")
  writer.end()

  writer.call("Browser", "Shop", "beacon")
  writer.finish().fold_loops()
}

fn main() {
  diagram = checkout()
  Console.print(diagram.to_drawing())
  Console.print(diagram.to_mermaid())
}
