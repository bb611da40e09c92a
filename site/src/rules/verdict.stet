// Whether a truck will work, when only part of the story is known.
//
// A truck has to reach the vehicle, and then either fix it or tow it. Each question bears on just
// one of those three stages, so their verdicts can be combined without trying every situation.
// certainty.stet proves that this comes to the same thing.
import ./call { Call }
import ./questions { Fact, Question }
import ./truck { Truck }

// These go from best to worst.
pub table Verdict | label: Str {
  will_work       | "Will work"
  might_work      | "Might work"
  ruled_out       | "Ruled out"
}

fn both(a: Verdict, b: Verdict) -> Verdict {
  if Int(a) > Int(b) { a } else { b }
}

fn either(a: Verdict, b: Verdict) -> Verdict {
  if Int(a) < Int(b) { a } else { b }
}

pub type Stage = reach | fix | tow

pub table stage_of(question: Question) -> Stage {
  :ceiling or :ground                      => :reach
  :trouble                                 => :fix
  :vehicle or :wheels or :drive or :riders => :tow
}

pub fn judge(truck: Truck, call: Call) -> Verdict {
  both(judge_stage(truck, call, :reach), judge_job(truck, call))
}

// The verdict on fixing or towing the vehicle, supposing that the truck gets there.
pub fn judge_job(truck: Truck, call: Call) -> Verdict {
  either(judge_stage(truck, call, :fix), judge_stage(truck, call, :tow))
}

pub fn judge_stage(truck: Truck, call: Call, stage: Stage) -> Verdict {
  match stage {
    :reach => both(judge_limit(truck, call, :ceiling), judge_limit(truck, call, :ground))
    :fix => judge_limit(truck, call, :trouble)
    :tow => {
      load = both(judge_limit(truck, call, :vehicle), judge_limit(truck, call, :riders))
      hitch = both(judge_limit(truck, call, :wheels), judge_limit(truck, call, :drive))
      both(load, hitch)
    }
  }
}

// The verdict on one question by itself.
pub fn judge_limit(truck: Truck, call: Call, question: Question) -> Verdict {
  claim (result == :will_work) == every fact: Fact {
    if fact.question() == question and call.allows(fact) { truck.accepts(fact) }
  }

  claim (result == :ruled_out) == every fact: Fact {
    if fact.question() == question and call.allows(fact) { not truck.accepts(fact) }
  }

  possible = question.facts().filter(fact => call.allows(fact))
  if possible.all(fact => truck.accepts(fact)) { return :will_work }
  if possible.any(fact => truck.accepts(fact)) { :might_work } else { :ruled_out }
}
