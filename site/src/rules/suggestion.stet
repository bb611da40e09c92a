// Which question to ask next.
import ./call { Call }
import ./questions { Fact, Question }
import ./reasons { doubts }
import ./truck { Truck }
import ./verdict { judge }

// How many maybes this fact would make certain or rule out.
pub fn settled_by(trucks: [Truck], call: Call, fact: Fact) -> Int {
  next = call.after(:known(fact))
  trucks.count(truck => judge(truck, call) == :might_work and judge(truck, next) != :might_work)
}

// Any question's number of choices divides this, so averages can be compared exactly.
pub const parts_per_truck = 60

// How many maybes a question settles, on average over its choices, in sixtieths of a truck.
pub fn worth(trucks: [Truck], call: Call, question: Question) -> Int {
  claim result * question.facts().size
    == parts_per_truck * question.facts().sum(fact => settled_by(trucks, call, fact))

  facts = question.facts()
  facts.sum(fact => settled_by(trucks, call, fact)) * (parts_per_truck / facts.size)
}

// How many maybes are in doubt over this question, perhaps among others.
pub fn waiting_on(trucks: [Truck], call: Call, question: Question) -> Int {
  trucks.count(truck => doubts(truck, call).has(question))
}

pub fn next_question(trucks: [Truck], call: Call) -> Question? {
  claim if result is some(next) { call.answer(next) is none }
  claim every other: Question {
    if call.answer(other) is none { is_no_better(trucks, call, other, result) }
  }

  most_useful(trucks, call, Question.all.filter(question => call.answer(question) is none))
}

// The “not sure” that it would help most to clear up.
pub fn question_to_revisit(trucks: [Truck], call: Call) -> Question? {
  claim if result is some(question) { call.answer(question) is some(:not_sure(_)) }

  most_useful(
    trucks,
    call,
    Question.all.filter(question => call.answer(question) is some(:not_sure(_))),
  )
}

// A question that settles nothing by itself is still worth asking if some maybe is waiting on it.
fn most_useful(trucks: [Truck], call: Call, questions: [Question]) -> Question? {
  claim if result is some(best) { questions.has(best) }
  claim every other in questions { is_no_better(trucks, call, other, result) }

  best = try questions.min_by(
    question => (-worth(trucks, call, question), -waiting_on(trucks, call, question))
  )
  if worth(trucks, call, best) > 0 or waiting_on(trucks, call, best) > 0 { best } else { none }
}

spec fn is_no_better(trucks: [Truck], call: Call, other: Question, chosen: Question?) -> Bool {
  match chosen {
    some(question) => worth(trucks, call, other) <= worth(trucks, call, question)
    none => worth(trucks, call, other) == 0 and waiting_on(trucks, call, other) == 0
  }
}
