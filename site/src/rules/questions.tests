// The proofs take these tables on trust, so a label that disagreed with its number would get past.

test "each ceiling is as high as its label says" {
  expect Ceiling.all.filter(ceiling => ceiling.inches is none).map(ceiling => ceiling.label)
    == ["Open sky"]
  for ceiling in Ceiling.all {
    feet = ceiling.label.cut_text(" ft ").0.to_int()
    expect ceiling.inches == feet.map(number => number * 12)
  }
}

test "each party is as large as its label says" {
  expect Riders.all.map(riders => riders.count) == [0, 1, 2, 3, 4, 5]
  expect Riders.nobody.label == "No riders"
  expect Riders.all[1..].all(riders => riders.label.starts_with("{riders.count} "))
}
