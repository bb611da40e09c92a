// The proof that a verdict means what it says, for any truck and any call.
import ./call { Answer, Call }
import ./questions { Fact, Question, Situation, Trouble, Vehicle }
import ./roadside { can_help, hauls_it, mends_it }
import ./truck { Truck }
import ./verdict { Verdict, judge, judge_limit, judge_stage }

// A truck is certain just when it can help whatever the unknown answers turn out to be, and it's
// ruled out just when it can't help whatever they turn out to be.
pub proof fn verdicts_are_exact(truck: Truck, call: Call) {
  claim (judge(truck, call) == :will_work) == every found: Situation {
    if call.could_be(found) { can_help(truck, found) }
  }

  claim (judge(truck, call) == :ruled_out) == every found: Situation {
    if call.could_be(found) { not can_help(truck, found) }
  }

  prove every found: Situation {
    if call.could_be(found) { foretells(judge(truck, call), can_help(truck, found)) }
  } by {
    a_verdict_comes_true(truck, call, found)
  }

  the_extremes_decide(truck, call, true)
  the_extremes_decide(truck, call, false)
}

// The same goes for the verdict on fixing the trouble, which decides a truck's place and its job.
pub proof fn fixes_are_exact(truck: Truck, call: Call) {
  claim (judge_stage(truck, call, :fix) == :will_work) == is_sure_to_fix(truck, call)
  claim (judge_stage(truck, call, :fix) == :ruled_out) == every found: Situation {
    if call.could_be(found) { not mends_it(truck, found) }
  }

  prove every found: Situation {
    mends_it(truck, found) == truck.mends(found.trouble, found.vehicle)
  }

  the_extremes_decide(truck, call, true)
  the_extremes_decide(truck, call, false)
}

pub spec fn is_sure_to_fix(truck: Truck, call: Call) -> Bool {
  every found: Situation {
    if call.could_be(found) { mends_it(truck, found) }
  }
}

// What a caller most needs to be true of a truck that's shown as certain.
pub proof fn a_certain_truck_does_no_harm(truck: Truck, call: Call, found: Situation) {
  require judge(truck, call) == :will_work and call.could_be(found)

  claim if found.ceiling.inches is some(inches) { truck.inches_tall < inches }
  claim mends_it(truck, found) or found.riders.count <= truck.seats
  claim mends_it(truck, found) or found.vehicle.pounds <= truck.max_pounds
  claim if found.trouble is :flat | :no_spare and found.vehicle is :motorcycle | :motorhome {
    hauls_it(truck, found)
  }

  a_verdict_comes_true(truck, call, found)
}

// A certain truck that isn't sure to fix the trouble can tow, whatever the trouble turns out to be.
pub proof fn a_certain_truck_fixes_or_tows(truck: Truck, call: Call) {
  claim every found: Situation {
    if judge(truck, call) == :will_work and call.could_be(found) {
      judge_stage(truck, call, :fix) == :will_work or hauls_it(truck, found)
    }
  }
}

// Answering an open question can only settle maybes, and “not sure” changes nothing.
pub proof fn answers_only_settle_maybes(truck: Truck, call: Call, answer: Answer) {
  require call.fact(answer.question()) is none

  claim if judge(truck, call) != :might_work or answer is :not_sure(_) {
    judge(truck, call.after(answer)) == judge(truck, call)
  }

  prove every question: Question {
    if judge_limit(truck, call, question) != :might_work or answer is :not_sure(_) {
      judge_limit(truck, call.after(answer), question) == judge_limit(truck, call, question)
    }
  }
}

spec fn foretells(verdict: Verdict, works: Bool) -> Bool {
  verdict != if works { :ruled_out } else { :will_work }
}

proof fn a_verdict_comes_true(truck: Truck, call: Call, found: Situation) {
  claim if call.could_be(found) { foretells(judge(truck, call), can_help(truck, found)) }

  if call.could_be(found) { each_limit_comes_true(truck, call, found) }
}

pub proof fn each_limit_comes_true(truck: Truck, call: Call, found: Situation) {
  require call.could_be(found)

  claim every question: Question {
    foretells(judge_limit(truck, call, question), truck.accepts(found.fact(question)))
  }

  claim foretells(judge_stage(truck, call, :fix), truck.mends(found.trouble, found.vehicle))
}

pub proof fn limits_match_the_roadside(truck: Truck, found: Situation) {
  spec reaches = truck.accepts(found.fact(:ceiling)) and truck.accepts(found.fact(:ground))
  spec fixes = truck.mends(found.trouble, found.vehicle)
  spec tows = truck.accepts(found.fact(:vehicle))
    and truck.accepts(found.fact(:riders))
    and truck.accepts(found.fact(:wheels))
    and truck.accepts(found.fact(:drive))

  claim can_help(truck, found) == (reaches and (fixes or tows))
}

// A maybe works if every unknown goes its way, and fails if every one goes against it.
pub proof fn the_extremes_decide(truck: Truck, call: Call, is_lucky: Bool) {
  spec found = decisive(truck, call, is_lucky)

  claim call.could_be(found)
  claim mends_it(truck, found) == outcome(judge_stage(truck, call, :fix), is_lucky)
  claim can_help(truck, found) == outcome(judge(truck, call), is_lucky)
}

spec fn outcome(verdict: Verdict, is_lucky: Bool) -> Bool {
  verdict == :will_work or (verdict == :might_work and is_lucky)
}

// The best or the worst situation for this truck, among those that the call allows.
pub spec fn decisive(truck: Truck, call: Call, is_lucky: Bool) -> Situation {
  (trouble, vehicle) = decisive_job(truck, call, is_lucky)
  Situation { ..extreme(truck, call, is_lucky), trouble, vehicle }
}

// The vehicle bears on both fixing and towing, so it's chosen together with the trouble. A truck
// that can't tow every vehicle fails on a motorcycle or a motorhome, and so does any jack.
spec fn decisive_job(truck: Truck, call: Call, is_lucky: Bool) -> (Trouble, Vehicle) {
  opaque

  claim call.allows(:trouble(result.0)) and call.allows(:vehicle(result.1))
  claim truck.mends(result.0, result.1) == outcome(judge_stage(truck, call, :fix), is_lucky)
  claim (is_lucky and truck.mends(result.0, result.1))
    or truck.accepts(:vehicle(result.1)) == outcome(judge_limit(truck, call, :vehicle), is_lucky)

  vehicle = match call.fact(:vehicle) {
    some(:vehicle(known)) => known
    _ if is_lucky and judge_stage(truck, call, :fix) != :ruled_out => Vehicle.car
    _ if is_lucky => extreme(truck, call, true).vehicle
    else => if truck.accepts(:vehicle(:motorhome)) { Vehicle.motorcycle } else { Vehicle.motorhome }
  }

  troubles = call.possible_troubles()
  (
    troubles.first_where(trouble => truck.mends(trouble, vehicle) == is_lucky) else troubles[0],
    vehicle,
  )
}

// The situation that's best or worst for each of the truck's limits, taken one at a time.
pub spec fn extreme(truck: Truck, call: Call, is_lucky: Bool) -> Situation {
  claim every question: Question {
    result.fact(question) == extreme_fact(truck, call, question, is_lucky)
  }

  Situation {
    trouble: if extreme_fact(truck, call, :trouble, is_lucky) is :trouble(it) { it } else { :fuel },
    vehicle: if extreme_fact(truck, call, :vehicle, is_lucky) is :vehicle(it) { it } else { :car },
    ceiling: if extreme_fact(truck, call, :ceiling, is_lucky) is :ceiling(it) {
      it
    } else {
      :open_sky
    },
    ground: if extreme_fact(truck, call, :ground, is_lucky) is :ground(it) { it } else { :mud },
    wheels: if extreme_fact(truck, call, :wheels, is_lucky) is :wheels(it) { it } else { :stuck },
    drive: if extreme_fact(truck, call, :drive, is_lucky) is :drive(it) { it } else { :rear },
    riders: if extreme_fact(truck, call, :riders, is_lucky) is :riders(it) { it } else { :one },
  }
}

spec fn extreme_fact(truck: Truck, call: Call, question: Question, is_lucky: Bool) -> Fact {
  opaque

  claim result.question() == question and call.allows(result)
  claim truck.accepts(result) == outcome(judge_limit(truck, call, question), is_lucky)

  facts = question.facts()
  call.fact(question) else facts.first_where(fact => truck.accepts(fact) == is_lucky) else facts[0]
}
