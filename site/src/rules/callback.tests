test "a number is any text of 1 to 40 characters, once it's trimmed" {
  number = each("5", "555-0101", "Ask for Zoë <b>", "9".repeat(40), "☎".repeat(40))
  expect read(number) == number and read(" \t{number}\u{a0} ") == number
}

test "anything else is refused" {
  expect read(each("", "   ", "\u{a0}\u{3000}")) fails Refusal.blank
  expect read("9".repeat(41)) fails Refusal.too_long
}
