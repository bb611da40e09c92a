// What the caller has said so far.
import ./questions { Fact, Question, Situation }

// "Not sure" tells us nothing about the breakdown, but it does mean that the question was asked.
pub type Answer = known(Fact) | not_sure(Question)

pub fn Answer.question(self) -> Question {
  match self {
    :known(fact) => fact.question()
    :not_sure(question) => question
  }
}

pub fn Answer.label(self) -> Text {
  if self is :known(fact) { fact.label() } else { "Not sure" }
}

// The choices that the page offers for a question.
pub fn answers_to(question: Question) -> List<Answer> {
  claim result.has(:not_sure(question))
  claim every answer: Answer { result.has(answer) == (answer.question() == question) }

  question.facts().map(fact => Answer.known(fact)) + [Answer.not_sure(question)]
}

pub type Call { answers: Map<Question, Answer> }
  claim every question, answer in @answers { answer.question() == question }

pub fn Call.new() -> Call {
  claim every question: Question { result.answer(question) is none }

  Call { answers: Map() }
}

pub fn Call.of(answers: [Answer]) -> Call {
  claim every question: Question {
    if result.answer(question) is some(answer) { answers.has(answer) }
  }

  claim every answer in answers { result.answer(answer.question()) is not none }

  var call = Call()
  for answer in answers { call.answers[answer.question()] = answer }
  call
}

pub fn Call.answer(self, question: Question) -> Answer? { @answers.get(question) }

// The answers so far, in the order of their questions.
pub fn Call.given(self) -> List<Answer> {
  claim every answer: Answer { result.has(answer) == (@answer(answer.question()) == answer) }

  Question.all.filter_map(question => @answer(question))
}

pub fn Call.fact(self, question: Question) -> Fact? {
  claim if result is some(fact) { fact.question() == question }

  if @answer(question) is some(:known(fact)) { fact } else { none }
}

// The call once this answer is given. It replaces any earlier answer to the same question.
pub fn Call.after(self, answer: Answer) -> Call {
  claim every question: Question {
    result.answer(question)
      == if question == answer.question() { some(answer) } else { @answer(question) }
  }

  var answers = @answers
  answers[answer.question()] = answer
  Call { answers }
}

pub fn Call.without(self, cleared: Question) -> Call {
  claim every question: Question {
    result.answer(question) == if question == cleared { none } else { @answer(question) }
  }

  var answers = @answers
  _ = answers.swap_remove(cleared)
  Call { answers }
}

// Whether this fact could be true, given what the caller has said.
pub fn Call.allows(self, fact: Fact) -> Bool { (@fact(fact.question()) else fact) == fact }

// Whether the driver could find this situation, given what the caller has said.
pub fn Call.could_be(self, situation: Situation) -> Bool {
  claim result == every question: Question {
    if @answer(question) is some(:known(fact)) { situation.fact(question) == fact }
  }

  Question.all.all(question => @allows(situation.fact(question)))
}
