test "a second answer to a question replaces the first" {
  call = Call.of([:known(:riders(:four)), :known(:drive(:rear)), :not_sure(:riders)])
  expect call.given() == [:known(:drive(:rear)), :not_sure(:riders)]
  expect call.without(:drive).given() == [:not_sure(:riders)]
}

test "a caller who isn't sure leaves every fact possible" {
  call = Call.of([:not_sure(:drive), :known(:wheels(:stuck))])
  expect Question.drive.facts().all(fact => call.allows(fact))
  expect call.allows(:wheels(:stuck)) and not call.allows(:wheels(:rolling))
}

expect answers_to(:wheels).map(answer => answer.label())
  == ["Wheels roll", "Wheels won't roll", "Not sure"]
