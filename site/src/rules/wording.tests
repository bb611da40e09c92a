import ./helpers { knowing, named }

expect feet_and_inches(96) == "8 ft"
expect listing([], "or") == "" and listing(["a"], "or") == "a"
expect listing(["a", "b", "c"], "and") == "a, b and c"

test "a wrecker's limits are spelled out" {
  expect Question.all.map(question => limit(named("Captain Hook"), question)) == [
    "Fixes only a dead battery or a flat with a spare.",
    "Tows only a car or an SUV.",
    "Stands 7 ft 8 in tall.",
    "Needs pavement, gravel or dirt.",
    "Needs wheels that roll.",
    "Tows only front- or rear-wheel drive.",
    "Seats 2 riders.",
  ]
}

test "a payoff says when a question is sure to settle something, or sure not to" {
  (zip, call) = ([named("Zip")], knowing([:trouble(:battery)]))
  expect payoff(zip, call, :ground) == "Settles 1 of 1 maybe, if the caller knows."
  expect payoff([named("Captain Hook")], Call(), :drive).starts_with("Settles no maybe by itself")
}
