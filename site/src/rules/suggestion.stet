// Which question to ask next.
import ./call { Call }
import ./certainty
import ./lineup { count_after }
import ./questions { Fact, Question }
import ./reasons { doubts, matters }
import ./truck { Truck }
import ./verdict { judge }

// How many maybes this fact would make certain or rule out.
pub fn settled_by(trucks: [Truck], call: Call, fact: Fact) -> Int {
  claim 0 <= result <= trucks.size

  // It's the drop from the maybes that there are now to the count that's shown beside the choice.
  claim if call.fact(fact.question()) is none {
    result
      == trucks.count(truck => judge(truck, call) == :might_work)
        - count_after(trucks, call, :known(fact), :might_work)
  }

  next = call.after(:known(fact))
  prove every truck in trucks {
    if call.fact(fact.question()) is none and judge(truck, next) == :might_work {
      judge(truck, call) == :might_work
    }
  } by {
    certainty.answers_only_settle_maybes(truck, call, :known(fact))
  }

  trucks.count(truck => judge(truck, call) == :might_work and judge(truck, next) != :might_work)
}

// Any question's number of choices divides this, so averages can be compared exactly.
pub const parts_per_truck = 60

// How many maybes a question settles, on average over its choices, in sixtieths of a truck.
pub fn worth(trucks: [Truck], call: Call, question: Question) -> Int {
  claim 0 <= result <= parts_per_truck * trucks.size
  claim result * question.facts().size
    == parts_per_truck * question.facts().sum(fact => settled_by(trucks, call, fact))

  facts = question.facts()
  prove 2 <= facts.size <= 6
  facts.sum(fact => settled_by(trucks, call, fact)) * (parts_per_truck / facts.size)
}

// How many maybes are in doubt over this question, perhaps among others.
pub fn waiting_on(trucks: [Truck], call: Call, question: Question) -> Int {
  claim result == trucks.count(truck => matters(truck, call, question))

  trucks.count(truck => doubts(truck, call).has(question))
}

pub fn next_question(trucks: [Truck], call: Call) -> Question? {
  claim if result is some(next) { call.answer(next) is none and is_useful(trucks, call, next) }
  claim every other: Question {
    if call.answer(other) is none { is_no_better(trucks, call, other, result) }
  }

  most_useful(trucks, call, Question.all.filter(question => call.answer(question) is none))
}

// The “not sure” that it would help most to clear up.
pub fn question_to_revisit(trucks: [Truck], call: Call) -> Question? {
  claim if result is some(question) {
    call.answer(question) is some(:not_sure(_)) and is_useful(trucks, call, question)
  }

  claim every other: Question {
    if call.answer(other) is some(:not_sure(_)) { is_no_better(trucks, call, other, result) }
  }

  most_useful(
    trucks,
    call,
    Question.all.filter(question => call.answer(question) is some(:not_sure(_))),
  )
}

// A question that settles nothing by itself is still worth asking if some maybe is waiting on it.
fn most_useful(trucks: [Truck], call: Call, questions: [Question]) -> Question? {
  proved require every later in 0..questions.size {
    every earlier in 0..later { Int(questions[earlier]) < Int(questions[later]) }
  }

  claim if result is some(best) { questions.has(best) and is_useful(trucks, call, best) }
  claim every other in questions { is_no_better(trucks, call, other, result) }

  best = try questions.min_by(
    question => (-worth(trucks, call, question), -waiting_on(trucks, call, question))
  )
  if worth(trucks, call, best) > 0 or waiting_on(trucks, call, best) > 0 { best } else { none }
}

pub spec fn is_useful(trucks: [Truck], call: Call, question: Question) -> Bool {
  worth(trucks, call, question) != 0 or waiting_on(trucks, call, question) != 0
}

// The question that settles more wins, then the one that more maybes wait on, and then the earlier.
spec fn is_no_better(trucks: [Truck], call: Call, other: Question, chosen: Question?) -> Bool {
  question = chosen else return not is_useful(trucks, call, other)
  extra_worth = worth(trucks, call, question) - worth(trucks, call, other)
  extra_waiting = waiting_on(trucks, call, question) - waiting_on(trucks, call, other)
  if extra_worth != 0 { return extra_worth > 0 }
  if extra_waiting != 0 { return extra_waiting > 0 }
  Int(question) <= Int(other)
}

// A question is useful if any truck is in doubt over it, and never once the maybes are gone.
pub proof fn usefulness_follows_the_maybes(trucks: [Truck], call: Call, question: Question) {
  claim if is_useful(trucks, call, question) {
    any truck in trucks { judge(truck, call) == :might_work }
  }

  claim every truck in trucks {
    if doubts(truck, call).has(question) { is_useful(trucks, call, question) }
  }

  if trucks.all(truck => judge(truck, call) != :might_work) {
    prove every fact in question.facts() { settled_by(trucks, call, fact) == 0 }
    prove worth(trucks, call, question) == 0
  }
}
