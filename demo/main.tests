test "the polls fold into a loop, and only the beacon is unanswered" {
  description = checkout().to_mermaid()
  expect description.count("loop") == 1 and description.contains("loop 3 times")
  expect description.count("unanswered") == 1 and description.contains("beacon (unanswered)")
}
