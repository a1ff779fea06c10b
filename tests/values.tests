import random
import /src/values { split }
import ./helpers { random_text }
import ./plain_values { fragments, mark_values }

// The text with each value between « and ».
fn marked(text: Str, is_reply: Bool = false, prefixes: [Str] = []) -> Text {
  parts = split(text, is_reply, prefixes)
  var result: Text = parts.fixed[0]
  for place, value in parts.values { result.add("«{value}»{parts.fixed[place + 1]}") }
  result
}

expect marked("") == ""
expect marked("17 12.50 8ms f3a9 F3A9 f3.9") == "«17» «12.50» «8ms» «f3a9» «F3A9» «f3.9»"
expect marked("v2 v1.2 face g3 ٣") == "v2 v1.2 face g3 ٣"
expect marked("order-11 a_1 é7é -5") == "order-«11» a_«1» é«7»é -«5»"

// A dot only joins two digits.
expect marked(".1 2. 3..4 10.0.0.1 5.a6 x.7") == ".«1» «2». «3»..«4» «10.0.0.1» «5».«a6» x.«7»"

test "a UUID is one value, if it's five whole words" {
  uuid = each("550e8400-abcd-41d4-a716-446655440000", "ABCDEFAB-abcd-abcd-abcd-abcdefabcdef")
  expect marked(uuid) == "«{uuid}»"
  expect marked("12345678-{uuid}-{uuid}.") == "«12345678»-«{uuid}»-«{uuid}»."
  for near in ["x{uuid}", "{uuid}0", "{uuid[..35]}", "{uuid[..35]}g", uuid.replace("-", "_")] {
    expect split(near, false, []).values.all(value => not value.has('-') and not value.has('_'))
  }
}

expect marked("550e8400-abcd-41d4-a716-446655440000.5")
  == "«550e8400»-abcd-«41d4»-«a716»-«446655440000.5»"

test "a word is a value straight after a prefix" {
  prefixes: List<Str> = ["/users/", "cus_", "", "id", "7:"]
  expect marked("/users/ann/users/bob-lee", prefixes: prefixes) == "/users/«ann»/users/«bob»-lee"
  expect marked("focus_Qx 7:up", prefixes: prefixes) == "focus_«Qx» «7»:«up»"
  expect marked("ann /Users/ann /users/ ann idle /users/", prefixes: prefixes)
    == "ann /Users/ann /users/ ann idle /users/"
}

test "three digits are a status code only at the very start of a reply" {
  expect marked("200 item 404", is_reply: true) == "200 item «404»"
  expect marked("200.", is_reply: true, prefixes: [""]) == "200."
  expect marked(" 200", is_reply: true) == " «200»"
  expect marked("200") == "«200»"
  word = each("20", "2000", "200ms", "200.5", "2.5", "20a")
  expect marked(word, is_reply: true) == "«{word}»"
}

test "random texts have the values that the rules give" {
  var rng = random.new(20), with_uuid = 0
  for _ in 0..10_000 {
    text = random_text(edit rng, fragments, 0, 8)
    is_reply = rng.below(2) == 0
    prefixes = List.filled_by(rng.below(3), _ => random_text(edit rng, fragments, 0, 1))
    given: List<Str> = prefixes.map(prefix => prefix[..])
    expect marked(text, is_reply, given) == mark_values(text, is_reply, given)
    if split(text, is_reply, given).values.any(value => value.has('-')) { with_uuid += 1 }
  }

  expect with_uuid > 200
}

test "so does any text" (text: Text, is_reply: Bool, prefix: Text) {
  expect marked(text, is_reply, [prefix]) == mark_values(text, is_reply, [prefix])
}
