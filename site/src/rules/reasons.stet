// Why a truck got its verdict.
import ./call { Call }
import ./certainty
import ./questions { Fact, Question, Situation }
import ./roadside { can_help }
import ./truck { Truck }
import ./verdict { Stage, Verdict, judge, judge_job, judge_limit, judge_stage, stage_of }

part proofs/reasons

// Whether the truck could pass this stage on any call at all. A van can never tow, for instance.
pub fn is_equipped(truck: Truck, stage: Stage) -> Bool {
  judge_stage(truck, Call(), stage) != :ruled_out
}

// Whether this question's verdict is `verdict`, and carries all the way up to the truck's own.
fn leads_to(truck: Truck, call: Call, question: Question, verdict: Verdict) -> Bool {
  stage = stage_of(question)
  judge_limit(truck, call, question) == verdict
    and judge_stage(truck, call, stage) == verdict
    and (stage == :reach or judge_job(truck, call) == verdict)
    and judge(truck, call) == verdict
}

// The answers that rule the truck out. A van isn't faulted for its seats, since it never tows.
pub fn objections(truck: Truck, call: Call) -> List<Fact> {
  claim every fact in result {
    call.said(fact.question()) == fact and not truck.accepts(fact)
  }

  claim every fact in result { call.workaround(fact.question()) is none }
  claim if judge(truck, Call()) != :ruled_out {
    result.is_empty() == (judge(truck, call) != :ruled_out)
  }

  Question.all.filter_map(question => objection(truck, call, question))
}

fn objection(truck: Truck, call: Call, question: Question) -> Fact? {
  is_to_blame =
    leads_to(truck, call, question, :ruled_out) and is_equipped(truck, stage_of(question))
  if is_to_blame { call.fact(question) } else { none }
}

// The answers that are blamed would rule the truck out whatever else the caller had said.
pub proof fn objections_are_enough(truck: Truck, call: Call, found: Situation) {
  require judge(truck, call) == :ruled_out
  require every fact in objections(truck, call) { found.fact(fact.question()) == fact }

  claim not can_help(truck, found)

  certainty.limits_match_the_roadside(truck, found)
  prove every question: Question {
    if objection(truck, call, question) is some(fact) { objections(truck, call).has(fact) }
  }

  prove every question: Question {
    if leads_to(truck, call, question, :ruled_out) and is_equipped(truck, stage_of(question)) {
      not truck.accepts(found.fact(question))
    }
  }

  prove every question: Question {
    if judge_limit(truck, Call(), question) == :ruled_out {
      not truck.accepts(found.fact(question))
    }
  }
}

// No answer is blamed that could never matter to this truck, as the riders can't to a van. And
// while the truck might still fix or tow, only an answer that keeps it from getting there is
// blamed.
pub proof fn objections_are_fair(truck: Truck, call: Call, fact: Fact) {
  require judge(truck, Call()) != :ruled_out and objections(truck, call).has(fact)

  claim matters(truck, Call(), fact.question())
  claim fact is :ceiling(_) | :ground(_) or judge_job(truck, call) == :ruled_out

  question = fact.question()
  prove objection(truck, call, question) == fact
  prove judge_limit(truck, Call(), question) == :might_work
  prove not truck.accepts(:trouble(:breakdown))
  prove judge_limit(truck, Call(), :trouble) != :will_work
  prove leads_to(truck, Call(), question, :might_work)
  a_doubt_matters(truck, Call(), question)
}

// The unknowns that keep the truck a maybe.
pub fn doubts(truck: Truck, call: Call) -> List<Question> {
  claim every question: Question { result.has(question) == matters(truck, call, question) }
  claim every question in result { call.fact(question) is none }
  claim result.is_empty() == (judge(truck, call) != :might_work)

  prove every question: Question {
    leads_to(truck, call, question, :might_work) == matters(truck, call, question)
  } by {
    a_doubt_matters(truck, call, question)
    what_matters_is_a_doubt(truck, call, question)
  }

  Question.all.filter(question => leads_to(truck, call, question, :might_work))
}

// Whether this one answer could make the difference between helping and a wasted trip.
pub spec fn matters(truck: Truck, call: Call, question: Question) -> Bool {
  opaque

  any good: Situation {
    any bad: Situation { makes_the_difference(truck, call, question, good, bad) }
  }
}

spec fn makes_the_difference(
  truck: Truck,
  call: Call,
  question: Question,
  good: Situation,
  bad: Situation,
) -> Bool {
  are_alike = every other: Question { other == question or good.fact(other) == bad.fact(other) }
  are_possible = call.could_be(good) and call.could_be(bad)
  are_alike and are_possible and can_help(truck, good) and not can_help(truck, bad)
}
