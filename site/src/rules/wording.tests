import ./fleet
import ./helpers { knowing, named }
import ./reasons { is_equipped, objections }
import ./verdict { stage_of }

expect feet_and_inches(96) == "8 ft"
expect listing([], "or") == "" and listing(["a"], "or") == "a"
expect listing(["a", "b", "c"], "and") == "a, b and c"

test "a wrecker's limits are spelled out" {
  expect Question.all.map(question => limit(named("Captain Hook"), question)) == [
    "Fixes only a dead battery or a flat with a spare. Changes tires only on a car or an SUV.",
    "Tows only a car or an SUV.",
    "Stands 7 ft 8 in tall.",
    "Needs pavement, gravel or dirt.",
    "Needs wheels that roll.",
    "Tows only front- or rear-wheel drive.",
    "Seats 2 riders.",
  ]
}

test "each trouble that's fixed and each vehicle that's towed is called by its own name" {
  expect limit(named("Billy Goat"), :trouble)
    == "Fixes only a dead battery, a lockout, an empty tank or a flat with a spare. Changes tires only on a car or an SUV."
  expect limit(named("Donut"), :trouble)
    == "Fixes only a flat with a spare or a flat with no spare. Changes tires only on a car or an SUV."
  expect limit(named("Sidekick"), :vehicle) == "Tows only a motorcycle."
  expect limit(named("Duchess"), :vehicle) == "Tows only a car, an SUV or a motorhome."
}

fn card(truck: Truck, facts: [Fact]) -> List<Text> {
  call = knowing(facts)
  objections(truck, call).map(fact => complaint(truck, call, fact))
}

test "a card says that the truck can't change the tire, and why it can't tow either" {
  flat: List<Fact> = [:trouble(:flat), :vehicle(:motorhome)]
  (tires, refusal) = ("Changes tires only on a car or an SUV.", "Can't change a motorhome's tire.")
  expect card(named("Jimmy"), flat) == [tires, refusal]
  expect card(named("Captain Hook"), flat) == [tires, "{refusal} Tows only a car or an SUV."]

  duchess_with_jack = Truck { ..named("Duchess"), gear: [:wheel_lift, :jack] }
  expect card(duchess_with_jack, flat + [Fact.riders(:four)]) == [refusal, "Seats 2 riders."]
}

test "a card says nothing of tires if there's no flat, or no jack" {
  expect card(named("Captain Hook"), [:trouble(:fuel), :vehicle(:motorhome)])
    == ["Fixes only a dead battery or a flat with a spare.", "Tows only a car or an SUV."]
  expect card(named("Dolly"), [:trouble(:flat), :vehicle(:motorhome)])
    == ["Tows only a car or an SUV."]
}

table choices_allowed_by(words: Str) -> List<Text> {
  "Needs pavement."                       => ["Pavement"]
  "Needs pavement, gravel or dirt."       => ["Pavement", "Gravel or dirt"]
  "Drives on any ground."                 => ["Pavement", "Gravel or dirt", "Mud, sand or snow"]
  "Needs wheels that roll."               => ["Wheels roll"]
  "Copes with stuck wheels."              => ["Wheels roll", "Wheels won't roll"]
  "Tows only front-wheel drive."          => ["Front-wheel drive"]
  "Tows only front- or rear-wheel drive." => ["Front-wheel drive", "Rear-wheel drive"]
  "Is safe for any driven wheels."        => ["Front-wheel drive", "Rear-wheel drive", "All-wheel drive"]
  else                                    => []
}

test "what each truck says of the ground and the wheels is what it's judged by" {
  for truck in fleet.trucks {
    for question in [Question.ground, :wheels, :drive] {
      // The page shows no towing limits for a van.
      if not is_equipped(truck, stage_of(question)) { continue }
      accepted = question.facts().filter(fact => truck.accepts(fact)).map(fact => fact.label())
      expect choices_allowed_by(limit(truck, question)) == accepted
    }
  }
}

test "a payoff says when a question is sure to settle something, or sure not to" {
  (zip, call) = ([named("Zip")], knowing([:trouble(:battery)]))
  expect payoff(zip, call, :ground) == "Settles 1 of 1 maybe, if the caller knows."
  expect payoff([named("Captain Hook")], Call(), :drive).starts_with("Settles no maybe by itself")
}
