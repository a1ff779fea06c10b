import ./values { split }

fn shown(texts: [Str]) -> Text { summarize(texts.map(text => split(text, false, []))) }

expect shown(["no values", "no values"]) == "no values"
expect shown(["page 1 of 50.", "page 2 of 50."]) == `page {1, 2} of 50.`

// Each value is listed once, where it first occurs, and they're compared as text.
expect shown(["9", "3", "9", "5", "3"]) == `{9, 3, 5}`
expect shown(["7 f3", "07 F3", "7.0 f3"]) == `{7, 07, 7.0} {f3, F3}`

// These lists have 24 and 25 characters.
expect shown(["1234567890", "1234567891"]) == `{1234567890, 1234567891}`
expect shown(["1234567890", "12345678901", "1234567890"]) == `{2 values}`

test "a value that's always the same is shown, however long it is" {
  long = "1".repeat(40)
  expect shown(["{long} 1", "{long} 2"]) == long + ` {1, 2}`
}
