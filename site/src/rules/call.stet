// What the caller has said so far, and what the dispatcher has arranged.
import ./link
import ./questions { Fact, Question, Situation, Trouble, Vehicle }

// "Not sure" tells us nothing about the breakdown, but it does mean that the question was asked.
pub type Answer = known(Fact) | not_sure(Question)

pub fn Answer.question(self) -> Question {
  match self {
    :known(fact) => fact.question()
    :not_sure(question) => question
  }
}

pub fn Answer.label(self) -> Text {
  if self is :known(fact) { fact.label() } else { "Not sure" }
}

// A label that makes sense away from its question.
pub fn Answer.full_label(self) -> Text {
  if self is :not_sure(question) { "{question.topic}: Not sure" } else { @label() }
}

// The choices that the page offers for a question.
pub fn answers_to(question: Question) -> List<Answer> {
  claim result.has(:not_sure(question))
  claim every answer: Answer { result.has(answer) == (answer.question() == question) }

  question.facts().map(fact => Answer.known(fact)) + [Answer.not_sure(question)]
}

// Something that a dispatcher can arrange, and the fact that the driver will then find.
pub table Workaround | status: Str            | fact: Fact {
  taxi               | "Riders go by taxi"    | :riders(:nobody)
  push               | "Pushed into the open" | :ceiling(:open_sky)
}

// The facts that would make a workaround impossible.
pub table obstacles(way: Workaround) -> List<Fact> {
  :taxi => []
  :push => [:wheels(:stuck), :vehicle(:motorhome), :ground(:mud)]
}

fn is_sure_to_be_possible(way: Workaround, answers: Map<Question, Answer>) -> Bool {
  obstacles(way)
    .all(obstacle => answers.get(obstacle.question()) is some(:known(fact)) and fact != obstacle)
}

pub type Call { answers: Map<Question, Answer>, workarounds: Set<Workaround> = Set() }
  claim every question, answer in @answers { answer.question() == question }
  claim every way in @workarounds { is_sure_to_be_possible(way, @answers) }

// A call is saved as it's written in an address. Unlike an address, it has to read back whole.
pub Call is StandIn {
  fn stand_in(self) -> Text { link.write(self) }

  fn from_stand_in(take words: Text) -> Call? {
    call = link.read(words)
    if link.write(call) == words { call } else { none }
  }
}

// A workaround lapses unless the answers still allow it.
fn keeping_possible(take answers: Map<Question, Answer>, wanted: Set<Workaround>) -> Call {
  proved require every question, answer in answers { answer.question() == question }

  workarounds = wanted.filter(way => is_sure_to_be_possible(way, answers))
  Call { answers, workarounds }
}

pub fn Call.new() -> Call {
  claim every question: Question { result.answer(question) is none }
  claim every way: Workaround { not result.has(way) }

  Call { answers: Map() }
}

pub fn Call.of(answers: [Answer]) -> Call {
  claim every question: Question {
    if result.answer(question) is some(answer) { answers.has(answer) }
  }

  claim every answer in answers { result.answer(answer.question()) is not none }
  claim every way: Workaround { not result.has(way) }

  var call = Call()
  for answer in answers { call.answers[answer.question()] = answer }
  call
}

pub fn Call.is_new(self) -> Bool { @answers.is_empty() and @workarounds.is_empty() }

pub fn Call.answer(self, question: Question) -> Answer? { @answers.get(question) }

// The answers so far, in the order of their questions.
pub fn Call.given(self) -> List<Answer> {
  claim every answer: Answer { result.has(answer) == (@answer(answer.question()) == answer) }

  Question.all.filter_map(question => @answer(question))
}

// The fact that the caller gave.
pub fn Call.said(self, question: Question) -> Fact? {
  claim every fact: Fact {
    (result == fact) == (fact.question() == question and @answer(question) == Answer.known(fact))
  }

  if @answer(question) is some(:known(fact)) { fact } else { none }
}

pub fn Call.has(self, way: Workaround) -> Bool { @workarounds.has(way) }

pub fn Call.can_arrange(self, way: Workaround) -> Bool { is_sure_to_be_possible(way, @answers) }

pub fn Call.arranged(self) -> List<Workaround> {
  claim every way: Workaround { result.has(way) == @has(way) }

  Workaround.all.filter(way => @has(way))
}

// The workaround that gets around this question's answer.
pub fn Call.workaround(self, question: Question) -> Workaround? {
  claim every way: Workaround {
    (result == way) == (@has(way) and way.fact.question() == question)
  }

  Workaround.all.first_where(way => @has(way) and way.fact.question() == question)
}

// The fact that the driver will find, which is what the trucks are judged by.
pub fn Call.fact(self, question: Question) -> Fact? {
  claim if result is some(fact) { fact.question() == question }

  if @workaround(question) is some(way) { way.fact } else { @said(question) }
}

// The call once this answer is given. It replaces any earlier answer to the same question.
pub fn Call.after(self, answer: Answer) -> Call {
  claim every question: Question {
    result.answer(question)
      == if question == answer.question() { some(answer) } else { @answer(question) }
  }

  claim every way: Workaround { result.has(way) == (@has(way) and result.can_arrange(way)) }

  // Only a change of mind can make a workaround lapse.
  claim if @fact(answer.question()) is none {
    every question: Question {
      result.fact(question)
        == if question == answer.question() { result.said(question) } else { @fact(question) }
    }
  }

  var answers = @answers
  answers[answer.question()] = answer
  keeping_possible(answers, @workarounds)
}

pub fn Call.without(self, cleared: Question) -> Call {
  claim every question: Question {
    result.answer(question) == if question == cleared { none } else { @answer(question) }
  }

  claim every way: Workaround { result.has(way) == (@has(way) and result.can_arrange(way)) }

  var answers = @answers
  _ = answers.swap_remove(cleared)
  keeping_possible(answers, @workarounds)
}

pub fn Call.arranging(self, ways: [Workaround]) -> Call {
  // Nothing that the caller said is lost, and nothing is put in their mouth.
  claim every question: Question { result.answer(question) == @answer(question) }
  claim every way: Workaround {
    result.has(way) == (@has(way) or (ways.has(way) and @can_arrange(way)))
  }

  keeping_possible(@answers, @workarounds.union(Set.of(ways)))
}

pub fn Call.calling_off(self, canceled: Workaround) -> Call {
  claim every question: Question { result.answer(question) == @answer(question) }
  claim every way: Workaround { result.has(way) == (@has(way) and way != canceled) }

  Call { ..self, workarounds: @workarounds.filter(way => way != canceled) }
}

// Whether this fact could be true when the driver arrives.
pub fn Call.allows(self, fact: Fact) -> Bool { (@fact(fact.question()) else fact) == fact }

pub fn Call.possible_troubles(self) -> List<Trouble> {
  claim every trouble: Trouble { result.has(trouble) == @allows(:trouble(trouble)) }

  if @fact(:trouble) is some(:trouble(trouble)) { [trouble] } else { Trouble.all }
}

pub fn Call.possible_vehicles(self) -> List<Vehicle> {
  claim every vehicle: Vehicle { result.has(vehicle) == @allows(:vehicle(vehicle)) }

  if @fact(:vehicle) is some(:vehicle(vehicle)) { [vehicle] } else { Vehicle.all }
}

// Whether the driver could find this situation, given what's been said and arranged.
pub fn Call.could_be(self, situation: Situation) -> Bool {
  claim result == every question: Question {
    if @fact(question) is some(fact) { situation.fact(question) == fact }
  }

  Question.all.all(question => @allows(situation.fact(question)))
}
