// Why a truck got its verdict.
import ./call { Call }
import ./certainty
import ./questions { Fact, Question, Situation, Trouble, Vehicle }
import ./roadside { can_help }
import ./truck { Truck }
import ./verdict { Stage, judge, judge_job, judge_limit, judge_rest_of_tow, judge_stage, stage_of }

part proofs/reasons

// Whether the truck could pass this stage on any call at all. A van can never tow, for instance.
pub fn is_equipped(truck: Truck, stage: Stage) -> Bool {
  judge_stage(truck, Call(), stage) != :ruled_out
}

// Whether this answer is outside the truck's limit, at a stage that rules the truck out.
pub fn breaks_limit(truck: Truck, call: Call, question: Question) -> Bool {
  stage = stage_of(question)
  judge_limit(truck, call, question) == :ruled_out
    and (stage == :reach or judge_job(truck, call) == :ruled_out)
    and is_equipped(truck, stage)
}

// The caller's vehicle, if the truck has a jack that's no good for it, and can't help otherwise.
pub fn refused_tire(truck: Truck, call: Call) -> Vehicle? {
  some(:vehicle(vehicle)) = call.fact(:vehicle) else return none
  is_refused = truck.has(:jack)
    and not truck.changes_tires_on(vehicle)
    and call.possible_troubles().any(trouble => trouble.is_flat())
  if is_refused and judge_job(truck, call) == :ruled_out { vehicle } else { none }
}

// The answers that rule the truck out. A van isn't faulted for its seats, since it never tows.
pub fn objections(truck: Truck, call: Call) -> List<Fact> {
  claim every fact in result {
    call.said(fact.question()) == fact and is_outside_limits(truck, call, fact)
  }

  claim every fact in result { call.workaround(fact.question()) is none }

  // A truck that can't do the job, and whose jack is no good for the vehicle, blames the vehicle.
  claim if defeats_jack(truck, call) and judge_job(truck, call) == :ruled_out {
    any fact in result { fact is :vehicle(_) }
  }

  claim if judge(truck, Call()) != :ruled_out {
    result.is_empty() == (judge(truck, call) != :ruled_out)
  }

  proof an_excluded_truck_has_an_objection(truck, call)

  Question.all.filter_map(question => objection(truck, call, question))
}

fn objection(truck: Truck, call: Call, question: Question) -> Fact? {
  is_to_blame = breaks_limit(truck, call, question) or is_blamed_for_tire(truck, call, question)
  if is_to_blame { call.fact(question) } else { none }
}

// The flat shares the blame only if the truck could have fixed some other trouble on that vehicle.
fn is_blamed_for_tire(truck: Truck, call: Call, question: Question) -> Bool {
  vehicle = refused_tire(truck, call) else return false
  question == :vehicle
    or (question == :trouble and Trouble.all.any(trouble => truck.mends(trouble, vehicle)))
}

// Whether the truck has a jack, and the call may be for a flat that's beyond it.
spec fn defeats_jack(truck: Truck, call: Call) -> Bool {
  truck.has(:jack)
    and call.said(:vehicle) is some(:vehicle(:motorcycle | :motorhome))
    and (call.allows(:trouble(:flat)) or call.allows(:trouble(:no_spare)))
}

spec fn is_outside_limits(truck: Truck, call: Call, fact: Fact) -> Bool {
  tows = any vehicle: Vehicle { truck.accepts(:vehicle(vehicle)) }
  fixes_more = truck.has(:jump_pack) or truck.has(:lockout_kit) or truck.has(:fuel_can)

  match fact {
    :vehicle(_) => (tows and not truck.accepts(fact)) or defeats_jack(truck, call)
    :trouble(_) => not truck.accepts(fact) or (defeats_jack(truck, call) and fixes_more)
    else => not truck.accepts(fact)
  }
}

// The answers that are blamed would rule the truck out whatever else the caller had said.
pub proof fn objections_are_enough(truck: Truck, call: Call, found: Situation) {
  require judge(truck, call) == :ruled_out
  require every fact in objections(truck, call) { found.fact(fact.question()) == fact }

  claim not can_help(truck, found)

  certainty.limits_match_the_roadside(truck, found)
  prove every question: Question {
    if objection(truck, call, question) is some(fact) { objections(truck, call).has(fact) }
  }

  prove every question: Question {
    if breaks_limit(truck, call, question) { not truck.accepts(found.fact(question)) }
  }

  prove every question: Question {
    if judge_limit(truck, Call(), question) == :ruled_out {
      not truck.accepts(found.fact(question))
    }
  }
}

// No answer is blamed that could never matter to this truck, as the riders can't to a van. And
// while the truck might still fix or tow, only an answer that keeps it from getting there is
// blamed.
pub proof fn objections_are_fair(truck: Truck, call: Call, fact: Fact) {
  require judge(truck, Call()) != :ruled_out and objections(truck, call).has(fact)

  claim matters(truck, Call(), fact.question())
  claim fact is :ceiling(_) | :ground(_) or judge_job(truck, call) == :ruled_out

  question = fact.question()
  prove objection(truck, call, question) == fact
  an_objection_was_once_a_doubt(truck, call, question)
  a_doubt_matters(truck, Call(), question)
}

// The unknowns that keep the truck a maybe.
pub fn doubts(truck: Truck, call: Call) -> List<Question> {
  claim every question: Question { result.has(question) == matters(truck, call, question) }
  claim every question in result { call.fact(question) is none }
  claim result.is_empty() == (judge(truck, call) != :might_work)

  prove every question: Question {
    is_doubt(truck, call, question) == matters(truck, call, question)
  } by {
    a_doubt_matters(truck, call, question)
    what_matters_is_a_doubt(truck, call, question)
  }

  proof a_maybe_has_a_doubt(truck, call)

  if judge(truck, call) != :might_work { return [] }
  scenarios = possible_scenarios(truck, call)
  Question.all.filter(question => hangs_on(truck, call, scenarios, question))
}

// Whether a maybe, which could find any of these scenarios, hangs on this question.
fn hangs_on(truck: Truck, call: Call, scenarios: [Scenario], question: Question) -> Bool {
  if call.fact(question) is not none { return false }
  if stage_of(question) == :reach { return judge_limit(truck, call, question) == :might_work }
  scenarios.any(
    scenario => can_handle(truck, scenario) and could_spoil(truck, call, scenario, question)
  )
}

// One way that things could be once the truck gets there. Fixing and towing both depend on the
// vehicle, so they can't be weighed apart. For a flat, the riders don't matter to a wrecker that
// would change the tire on anything that it could tow.
data Scenario { trouble: Trouble, vehicle: Vehicle, rest_allows_tow: Bool }

const all_scenarios: List<Scenario> =
  Trouble.all.flat_map(trouble => Vehicle.all.flat_map(vehicle => scenarios_for(trouble, vehicle)))

fn scenarios_for(trouble: Trouble, vehicle: Vehicle) -> List<Scenario> {
  [true, false].map(rest_allows_tow => Scenario { trouble, vehicle, rest_allows_tow })
}

fn possible_scenarios(truck: Truck, call: Call) -> List<Scenario> {
  claim every scenario: Scenario { result.has(scenario) == is_possible(truck, call, scenario) }

  (troubles, vehicles) = (call.possible_troubles(), call.possible_vehicles())
  rest = judge_rest_of_tow(truck, call)
  all_scenarios.filter(
    scenario => troubles.has(scenario.trouble)
      and vehicles.has(scenario.vehicle)
      and rest != if scenario.rest_allows_tow { :ruled_out } else { :will_work }
  )
}

spec fn is_possible(truck: Truck, call: Call, scenario: Scenario) -> Bool {
  call.allows(:trouble(scenario.trouble))
    and call.allows(:vehicle(scenario.vehicle))
    and judge_rest_of_tow(truck, call)
      != if scenario.rest_allows_tow { :ruled_out } else { :will_work }
}

fn can_handle(truck: Truck, scenario: Scenario) -> Bool {
  truck.mends(scenario.trouble, scenario.vehicle)
    or (scenario.rest_allows_tow and truck.accepts(:vehicle(scenario.vehicle)))
}

// Whether some answer to this open question would put the scenario beyond the truck.
fn could_spoil(truck: Truck, call: Call, scenario: Scenario, question: Question) -> Bool {
  match question {
    :trouble => Trouble.all.any(trouble => not can_handle(truck, Scenario { ..scenario, trouble }))
    :vehicle => Vehicle.all.any(vehicle => not can_handle(truck, Scenario { ..scenario, vehicle }))
    else => not can_handle(truck, Scenario { ..scenario, rest_allows_tow: false })
      and judge_limit(truck, call, question) == :might_work
  }
}

// Whether this one answer could make the difference between helping and a wasted trip.
pub spec fn matters(truck: Truck, call: Call, question: Question) -> Bool {
  opaque

  any good: Situation {
    any bad: Situation { makes_the_difference(truck, call, question, good, bad) }
  }
}

spec fn makes_the_difference(
  truck: Truck,
  call: Call,
  question: Question,
  good: Situation,
  bad: Situation,
) -> Bool {
  are_alike = every other: Question { other == question or good.fact(other) == bad.fact(other) }
  are_possible = call.could_be(good) and call.could_be(bad)
  are_alike and are_possible and can_help(truck, good) and not can_help(truck, bad)
}
