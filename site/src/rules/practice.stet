// A practice call, where the page knows the truth and the dispatcher has to find it out.
import ./call { Answer, Call }
import ./certainty
import ./questions { Fact, Question, Situation }
import ./roadside { can_help }
import ./truck { Truck }
import ./verdict { judge }

pub data Replies {
  trouble: Text,
  vehicle: Text,
  ceiling: Text,
  ground: Text,
  wheels: Text,
  drive: Text,
  riders: Text,
}

pub data Caller {
  name: Text,
  greeting: Text,
  truth: Situation,
  unsure_of: List<Question>,
  replies: Replies,
}

// What the caller says, in their own words.
pub fn Caller.reply(self, question: Question) -> Text {
  match question {
    :trouble => @replies.trouble
    :vehicle => @replies.vehicle
    :ceiling => @replies.ceiling
    :ground => @replies.ground
    :wheels => @replies.wheels
    :drive => @replies.drive
    :riders => @replies.riders
  }
}

// What a careful dispatcher would pick on hearing that reply.
pub fn Caller.meaning(self, question: Question) -> Answer {
  if @unsure_of.has(question) { :not_sure(question) } else { :known(@truth.fact(question)) }
}

pub fn Caller.whole_story(self) -> Call {
  claim every question: Question { result.fact(question) == @truth.fact(question) }

  Call.of(Question.all.map(question => Answer.known(@truth.fact(question))))
}

// The facts on the call that the caller never gave. Picking “not sure” is never a slip.
pub fn Caller.slips(self, call: Call) -> List<Answer> {
  claim every answer: Answer {
    result.has(answer)
      == (answer is :known(fact) and call.said(fact.question()) == fact and not @gave(fact))
  }

  call.given().filter(answer => answer is :known(_) and answer != @meaning(answer.question()))
}

pub type Outcome = earned | lucky | wasted_trip

// A success is earned only if the truck was certain without the help of any slip.
pub fn Caller.outcome(self, call: Call, sent: Truck) -> Outcome {
  claim (result == :wasted_trip) == not can_help(sent, @truth)
  claim (result == :earned) == every found: Situation {
    if @fits_what_was_heard(call, found) { can_help(sent, found) }
  }

  proof certainty.verdicts_are_exact(sent, @whole_story())
  prove every found: Situation {
    if @whole_story().could_be(found) { found == @truth }
  }

  if judge(sent, @whole_story()) != :will_work { return :wasted_trip }

  slips = @slips(call)
  right = call.given().filter(answer => not slips.has(answer))
  heard = Call.of(right)
  prove every answer: Answer {
    right.has(answer) == (call.answer(answer.question()) == answer and not slips.has(answer))
  }

  prove every answer: Answer {
    (heard.answer(answer.question()) == answer) == right.has(answer)
  }

  prove every fact: Fact {
    right.has(:known(fact)) == (call.said(fact.question()) == fact and @gave(fact))
  }

  prove every fact: Fact {
    (heard.fact(fact.question()) == fact) == (call.said(fact.question()) == fact and @gave(fact))
  }

  prove every found: Situation { heard.could_be(found) == @fits_what_was_heard(call, found) }
  proof certainty.verdicts_are_exact(sent, heard)
  if judge(sent, heard) == :will_work { :earned } else { :lucky }
}

spec fn Caller.gave(self, fact: Fact) -> Bool {
  @truth.fact(fact.question()) == fact and not @unsure_of.has(fact.question())
}

// Whether a situation agrees with all the answers that the dispatcher got right.
spec fn Caller.fits_what_was_heard(self, call: Call, found: Situation) -> Bool {
  every question: Question {
    if call.said(question) is some(fact) and @gave(fact) { found.fact(question) == fact }
  }
}
