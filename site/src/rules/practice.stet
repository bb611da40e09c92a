// A practice call, where the page knows the truth and the dispatcher has to find it out.
import ./call { Answer, Call }
import ./questions { Question, Situation }
import ./truck { Truck }
import ./verdict { judge }

pub data Replies {
  trouble: Text,
  vehicle: Text,
  ceiling: Text,
  ground: Text,
  wheels: Text,
  drive: Text,
  riders: Text,
}

pub data Caller {
  name: Text,
  greeting: Text,
  truth: Situation,
  unsure_of: List<Question>,
  replies: Replies,
}

// What the caller says, in their own words.
pub fn Caller.reply(self, question: Question) -> Text {
  match question {
    :trouble => @replies.trouble
    :vehicle => @replies.vehicle
    :ceiling => @replies.ceiling
    :ground => @replies.ground
    :wheels => @replies.wheels
    :drive => @replies.drive
    :riders => @replies.riders
  }
}

// What a careful dispatcher would pick on hearing that reply.
pub fn Caller.meaning(self, question: Question) -> Answer {
  if @unsure_of.has(question) { :not_sure(question) } else { :known(@truth.fact(question)) }
}

pub fn Caller.whole_story(self) -> Call {
  Call.of(Question.all.map(question => Answer.known(@truth.fact(question))))
}

// The facts on the call that the caller never gave. Picking “not sure” is never a slip.
pub fn Caller.slips(self, call: Call) -> List<Answer> {
  call.given().filter(answer => answer is :known(_) and answer != @meaning(answer.question()))
}

pub type Outcome = earned | lucky | wasted_trip

// A success is earned only if the truck was certain without the help of any slip.
pub fn Caller.outcome(self, call: Call, sent: Truck) -> Outcome {
  if judge(sent, @whole_story()) != :will_work { return :wasted_trip }

  slips = @slips(call)
  heard = Call.of(call.given().filter(answer => not slips.has(answer)))
  if judge(sent, heard) == :will_work { :earned } else { :lucky }
}
