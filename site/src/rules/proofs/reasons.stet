// The proof that a truck's doubts are just the unknowns that matter.
part of reasons

proof fn a_doubt_matters(truck: Truck, call: Call, question: Question) {
  claim if leads_to(truck, call, question, :might_work) { matters(truck, call, question) }

  // Every unknown goes the truck's way, except those that would let it do the job another way.
  lucky = certainty.extreme(truck, call, true)
  unlucky = certainty.extreme(truck, call, false)
  good = match stage_of(question) {
    :reach => lucky
    :fix => Situation {
      ..unlucky,
      trouble: lucky.trouble,
      ceiling: lucky.ceiling,
      ground: lucky.ground,
    }
    :tow => Situation { ..lucky, trouble: unlucky.trouble }
  }

  bad = changed(good, unlucky.fact(question))

  if leads_to(truck, call, question, :might_work) {
    // Both situations are judged limit by limit, and differ in just one.
    certainty.limits_match_the_roadside(truck, good)
    certainty.limits_match_the_roadside(truck, bad)
    prove every other: Question {
      good.fact(other) == lucky.fact(other) or good.fact(other) == unlucky.fact(other)
    }

    prove call.could_be(good)
    prove call.could_be(bad)
    prove can_help(truck, good)
    prove not can_help(truck, bad)
    prove makes_the_difference(truck, call, question, good, bad)
  }
}

spec fn changed(found: Situation, fact: Fact) -> Situation {
  claim every question: Question {
    result.fact(question) == if question == fact.question() { fact } else { found.fact(question) }
  }

  match fact {
    :trouble(trouble) => Situation { ..found, trouble }
    :vehicle(vehicle) => Situation { ..found, vehicle }
    :ceiling(ceiling) => Situation { ..found, ceiling }
    :ground(ground) => Situation { ..found, ground }
    :wheels(wheels) => Situation { ..found, wheels }
    :drive(drive) => Situation { ..found, drive }
    :riders(riders) => Situation { ..found, riders }
  }
}

proof fn what_matters_is_a_doubt(truck: Truck, call: Call, question: Question) {
  claim if matters(truck, call, question) { leads_to(truck, call, question, :might_work) }

  prove every good: Situation {
    every bad: Situation {
      if makes_the_difference(truck, call, question, good, bad) {
        leads_to(truck, call, question, :might_work)
      }
    }
  } by {
    a_difference_is_a_doubt(truck, call, question, good, bad)
  }
}

proof fn a_difference_is_a_doubt(
  truck: Truck,
  call: Call,
  question: Question,
  good: Situation,
  bad: Situation,
) {
  claim if makes_the_difference(truck, call, question, good, bad) {
    leads_to(truck, call, question, :might_work)
  }

  if makes_the_difference(truck, call, question, good, bad) {
    certainty.limits_match_the_roadside(truck, good)
    certainty.limits_match_the_roadside(truck, bad)
    certainty.each_limit_comes_true(truck, call, good)
    certainty.each_limit_comes_true(truck, call, bad)
  }
}
