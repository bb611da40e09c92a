// Whether a truck will work, when only part of the story is known.
//
// A truck has to reach the vehicle, and then either fix it or tow it. Each question bears on just
// one of those three stages, apart from the vehicle, which bears on fixing a flat as well as on
// towing. The stages' verdicts are combined without trying every situation, and certainty.stet
// proves that this comes to the same thing.
import ./call { Call }
import ./questions { Fact, Question, Trouble, Vehicle }
import ./truck { Truck }

// These go from best to worst.
pub table Verdict | label: Str {
  will_work       | "Will work"
  might_work      | "Might work"
  ruled_out       | "Ruled out"
}

fn both(a: Verdict, b: Verdict) -> Verdict {
  if Int(a) > Int(b) { a } else { b }
}

fn either(a: Verdict, b: Verdict) -> Verdict {
  if Int(a) < Int(b) { a } else { b }
}

pub type Stage = reach | fix | tow

pub table stage_of(question: Question) -> Stage {
  :ceiling or :ground                      => :reach
  :trouble                                 => :fix
  :vehicle or :wheels or :drive or :riders => :tow
}

pub fn judge(truck: Truck, call: Call) -> Verdict {
  both(judge_stage(truck, call, :reach), judge_job(truck, call))
}

// The verdict on fixing or towing the vehicle, supposing that the truck gets there.
pub fn judge_job(truck: Truck, call: Call) -> Verdict {
  either(judge_stage(truck, call, :fix), judge_stage(truck, call, :tow))
}

pub fn judge_stage(truck: Truck, call: Call, stage: Stage) -> Verdict {
  match stage {
    :reach => both(judge_limit(truck, call, :ceiling), judge_limit(truck, call, :ground))
    :fix => judge_fix(truck, call)
    :tow => both(judge_limit(truck, call, :vehicle), judge_rest_of_tow(truck, call))
  }
}

fn judge_fix(truck: Truck, call: Call) -> Verdict {
  claim (result == :will_work) == every trouble: Trouble {
    every vehicle: Vehicle {
      if call.allows(:trouble(trouble)) and call.allows(:vehicle(vehicle)) {
        truck.mends(trouble, vehicle)
      }
    }
  }

  claim (result == :ruled_out) == every trouble: Trouble {
    every vehicle: Vehicle {
      if call.allows(:trouble(trouble)) and call.allows(:vehicle(vehicle)) {
        not truck.mends(trouble, vehicle)
      }
    }
  }

  (troubles, vehicles) = (call.possible_troubles(), call.possible_vehicles())
  is_sure = troubles.all(trouble => vehicles.all(vehicle => truck.mends(trouble, vehicle)))
  is_possible = troubles.any(trouble => vehicles.any(vehicle => truck.mends(trouble, vehicle)))
  if is_sure { :will_work } else if is_possible { :might_work } else { :ruled_out }
}

// The verdict on towing, supposing that the truck can take this kind of vehicle.
pub fn judge_rest_of_tow(truck: Truck, call: Call) -> Verdict {
  hitch = both(judge_limit(truck, call, :wheels), judge_limit(truck, call, :drive))
  both(hitch, judge_limit(truck, call, :riders))
}

// The mark beside one of an opened truck's limits. The one on repairs covers the tires too.
pub fn judge_listed_limit(truck: Truck, call: Call, question: Question) -> Verdict {
  if question == :trouble { judge_fix(truck, call) } else { judge_limit(truck, call, question) }
}

// The verdict on one question by itself.
pub fn judge_limit(truck: Truck, call: Call, question: Question) -> Verdict {
  claim (result == :will_work) == every fact: Fact {
    if fact.question() == question and call.allows(fact) { truck.accepts(fact) }
  }

  claim (result == :ruled_out) == every fact: Fact {
    if fact.question() == question and call.allows(fact) { not truck.accepts(fact) }
  }

  possible = question.facts().filter(fact => call.allows(fact))
  if possible.all(fact => truck.accepts(fact)) { return :will_work }
  if possible.any(fact => truck.accepts(fact)) { :might_work } else { :ruled_out }
}
