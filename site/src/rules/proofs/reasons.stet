// The proof that a truck's doubts are just the unknowns that matter, and that its objections do.
part of reasons

spec fn is_doubt(truck: Truck, call: Call, question: Question) -> Bool {
  judge(truck, call) == :might_work
    and hangs_on(truck, call, possible_scenarios(truck, call), question)
}

proof fn a_doubt_matters(truck: Truck, call: Call, question: Question) {
  claim if is_doubt(truck, call, question) { matters(truck, call, question) }

  if is_doubt(truck, call, question) and stage_of(question) == :reach {
    good = certainty.decisive(truck, call, true)
    bad = changed(good, certainty.extreme(truck, call, false).fact(question))
    certainty.the_extremes_decide(truck, call, true)
    prove makes_the_difference(truck, call, question, good, bad)
  } else if is_doubt(truck, call, question) {
    scenario = possible_scenarios(truck, call).first_where(
      scenario => can_handle(truck, scenario) and could_spoil(truck, call, scenario, question)
    ) else return
    a_spoiled_scenario_matters(truck, call, question, scenario)
  }
}

proof fn a_spoiled_scenario_matters(
  truck: Truck,
  call: Call,
  question: Question,
  scenario: Scenario,
) {
  require call.fact(question) is none and stage_of(question) != :reach
  require judge_stage(truck, call, :reach) != :ruled_out and is_possible(truck, call, scenario)
  require can_handle(truck, scenario) and could_spoil(truck, call, scenario, question)

  claim matters(truck, call, question)

  // The truck gets there and finds this scenario, and then the one answer changes for the worse.
  lucky = certainty.extreme(truck, call, true)
  good = Situation {
    ..certainty.extreme(truck, call, scenario.rest_allows_tow),
    trouble: scenario.trouble,
    vehicle: scenario.vehicle,
    ceiling: lucky.ceiling,
    ground: lucky.ground,
  }

  worse = match question {
    :trouble => Fact.trouble(:breakdown)
    :vehicle => Fact.vehicle(
      Vehicle.all.first_where(vehicle => not can_handle(truck, Scenario { ..scenario, vehicle }))
        else scenario.vehicle
    )
    else => certainty.extreme(truck, call, false).fact(question)
  }

  bad = changed(good, worse)
  certainty.limits_match_the_roadside(truck, bad)
  prove call.could_be(good)

  // So that one answer turns a good call into a wasted trip.
  prove can_help(truck, good) and not can_help(truck, bad)
  prove makes_the_difference(truck, call, question, good, bad)
}

spec fn scenario_in(truck: Truck, found: Situation) -> Scenario {
  Scenario {
    trouble: found.trouble,
    vehicle: found.vehicle,
    rest_allows_tow: truck.accepts(found.fact(:wheels))
      and truck.accepts(found.fact(:drive))
      and truck.accepts(found.fact(:riders)),
  }
}

spec fn changed(found: Situation, fact: Fact) -> Situation {
  claim every question: Question {
    result.fact(question) == if question == fact.question() { fact } else { found.fact(question) }
  }

  match fact {
    :trouble(trouble) => Situation { ..found, trouble }
    :vehicle(vehicle) => Situation { ..found, vehicle }
    :ceiling(ceiling) => Situation { ..found, ceiling }
    :ground(ground) => Situation { ..found, ground }
    :wheels(wheels) => Situation { ..found, wheels }
    :drive(drive) => Situation { ..found, drive }
    :riders(riders) => Situation { ..found, riders }
  }
}

proof fn what_matters_is_a_doubt(truck: Truck, call: Call, question: Question) {
  claim if matters(truck, call, question) { is_doubt(truck, call, question) }

  prove every good: Situation {
    every bad: Situation {
      if makes_the_difference(truck, call, question, good, bad) { is_doubt(truck, call, question) }
    }
  } by {
    a_difference_is_a_doubt(truck, call, question, good, bad)
  }
}

proof fn a_difference_is_a_doubt(
  truck: Truck,
  call: Call,
  question: Question,
  good: Situation,
  bad: Situation,
) {
  claim if makes_the_difference(truck, call, question, good, bad) {
    is_doubt(truck, call, question)
  }

  if makes_the_difference(truck, call, question, good, bad) {
    certainty.limits_match_the_roadside(truck, good)
    certainty.limits_match_the_roadside(truck, bad)
    certainty.each_limit_comes_true(truck, call, good)
    certainty.each_limit_comes_true(truck, call, bad)
    prove call.fact(question) is none
    prove judge(truck, call) == :might_work
    if stage_of(question) != :reach {
      a_spoiled_scenario_is_a_doubt(truck, call, question, scenario_in(truck, good))
    }
  }
}

// Going a part at a time from a scenario that it handles to one that it can't, some step spoils it.
proof fn a_maybe_has_a_doubt(truck: Truck, call: Call) {
  claim if judge(truck, call) == :might_work {
    any question: Question { is_doubt(truck, call, question) }
  }

  if judge(truck, call) != :might_work { return }
  if judge_stage(truck, call, :reach) == :might_work {
    // The doubt is then about getting there.
    prove is_doubt(truck, call, :ceiling) or is_doubt(truck, call, :ground)
    return
  }

  good = the_decisive_scenario(truck, call, true)
  bad = the_decisive_scenario(truck, call, false)
  with_trouble = Scenario { ..good, trouble: bad.trouble }
  with_vehicle = Scenario { ..with_trouble, vehicle: bad.vehicle }
  if not can_handle(truck, with_trouble) {
    a_spoiled_scenario_is_a_doubt(truck, call, :trouble, good)
  } else if not can_handle(truck, with_vehicle) {
    a_spoiled_scenario_is_a_doubt(truck, call, :vehicle, with_trouble)
  } else if judge_limit(truck, call, :wheels) == :might_work {
    a_spoiled_scenario_is_a_doubt(truck, call, :wheels, with_vehicle)
  } else if judge_limit(truck, call, :drive) == :might_work {
    a_spoiled_scenario_is_a_doubt(truck, call, :drive, with_vehicle)
  } else {
    a_spoiled_scenario_is_a_doubt(truck, call, :riders, with_vehicle)
  }
}

spec fn the_decisive_scenario(truck: Truck, call: Call, is_lucky: Bool) -> Scenario {
  opaque

  claim is_possible(truck, call, result)
  claim if judge_job(truck, call) == :might_work { can_handle(truck, result) == is_lucky }

  scenario_in(truck, certainty.decisive(truck, call, is_lucky))
}

proof fn a_spoiled_scenario_is_a_doubt(
  truck: Truck,
  call: Call,
  question: Question,
  scenario: Scenario,
) {
  require call.fact(question) is none and stage_of(question) != :reach
  require judge(truck, call) == :might_work and is_possible(truck, call, scenario)
  require can_handle(truck, scenario) and could_spoil(truck, call, scenario, question)

  claim is_doubt(truck, call, question)
}

proof fn an_objection_was_once_a_doubt(truck: Truck, call: Call, question: Question) {
  require judge(truck, Call()) != :ruled_out and objection(truck, call, question) is not none

  claim is_doubt(truck, Call(), question)

  // No truck fixes a breakdown, or seats a crowd.
  prove not truck.mends(:breakdown, :car) and not truck.accepts(:riders(:crowd))
  prove judge(truck, Call()) == :might_work

  if stage_of(question) == :reach { return }

  if question == :vehicle and refused_tire(truck, call) is not none {
    a_spoiled_scenario_is_a_doubt(truck, Call(), question, Scenario {
      trouble: :flat,
      vehicle: :car,
      rest_allows_tow: false,
    })
  } else if question == :trouble {
    lucky = certainty.decisive(truck, Call(), true)
    a_spoiled_scenario_is_a_doubt(truck, Call(), question, Scenario {
      trouble: lucky.trouble,
      vehicle: lucky.vehicle,
      rest_allows_tow: false,
    })
  } else {
    vehicle = certainty.extreme(truck, Call(), true).vehicle
    a_spoiled_scenario_is_a_doubt(truck, Call(), question, Scenario {
      trouble: :breakdown,
      vehicle,
      rest_allows_tow: true,
    })
  }
}

proof fn an_excluded_truck_has_an_objection(truck: Truck, call: Call) {
  claim if judge(truck, Call()) != :ruled_out and judge(truck, call) == :ruled_out {
    any question: Question { objection(truck, call, question) is not none }
  }

  if judge(truck, Call()) == :ruled_out or judge(truck, call) != :ruled_out { return }
  prove every question: Question {
    if breaks_limit(truck, call, question) { call.fact(question) is not none }
  }

  prove if judge_job(truck, call) == :ruled_out and is_equipped(truck, :fix) {
    breaks_limit(truck, call, :trouble) or refused_tire(truck, call) is not none
  }
}
