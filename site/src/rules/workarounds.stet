// What a dispatcher can arrange when every truck is ruled out, or the caller can't find out.
import ./call { Answer, Call, Workaround, obstacles }
import ./certainty
import ./questions { Fact, Question, Situation }
import ./roadside { can_help, once_pushed, once_taxied }
import ./truck { Truck }
import ./verdict { Verdict, judge, judge_limit, judge_stage }

part proofs/workarounds

pub table WayOut | label: Str                               | workarounds: List<Workaround> {
  taxi           | "Call a taxi for the riders"             | [:taxi]
  push           | "Push it into the open"                  | [:push]
  both           | "Call a taxi, and push it into the open" | [:taxi, :push]
}

// What a way out has to do for some truck. When they're all ruled out, it's enough to put one back
// in the running. Beside a revisited question one already is, so it has to be made certain.
pub type Goal = in_the_running | certain

// The ways out that are known to be possible, and would bring one of these trucks to the goal.
pub fn ways_out(trucks: [Truck], call: Call, goal: Goal) -> List<WayOut> {
  claim result.has(:taxi) == would_help(trucks, call, :taxi, goal)
  claim result.has(:push) == (would_help(trucks, call, :push, goal) and is_known_to_move(call))
  claim result.has(:both)
    == (would_help(trucks, call, :both, goal)
      and is_known_to_move(call)
      and not result.has(:taxi)
      and not result.has(:push))

  // Nobody is put to the trouble for a certain truck, only to be left without one.
  claim every way in result {
    if goal == :certain {
      any truck in trucks { judge(truck, call.arranging(way.workarounds)) == :will_work }
    }
  }

  prove every way: WayOut { is_as_certain_as_supposed(trucks, call, way) } by {
    arranging_keeps_what_was_certain(trucks, call, way)
  }

  WayOut.all.filter(
    way => way.workarounds.all(part => call.can_arrange(part))
      and is_worthwhile(trucks, call, way, goal)
  )
}

// A caller isn't put to both troubles where one might do.
fn is_worthwhile(trucks: [Truck], call: Call, way: WayOut, goal: Goal) -> Bool {
  is_more_than_needed = way == :both
    and (would_help(trucks, call, :taxi, goal) or would_help(trucks, call, :push, goal))
  not is_more_than_needed and would_help(trucks, call, way, goal)
}

// Whether some truck would reach the goal, supposing that the way out could be taken.
fn would_help(trucks: [Truck], call: Call, way: WayOut, goal: Goal) -> Bool {
  claim result == any truck in trucks { helps_after(truck, call, way, goal) }

  next = supposed_call(call, way)

  prove every truck in trucks {
    goal.is_met_by(judge(truck, next)) == helps_after(truck, call, way, goal)
  } by {
    a_supposed_verdict_is_exact(truck, call, way, next)
    a_supposed_certainty_is_exact(truck, call, way, next)
  }

  trucks.any(truck => goal.is_met_by(judge(truck, next)))
}

fn Goal.is_met_by(self, verdict: Verdict) -> Bool {
  match self {
    :in_the_running => verdict != :ruled_out
    :certain => verdict == :will_work
  }
}

// This changes the answers, since `call.arranging` would drop a push that isn't yet known to be
// possible, and `question_before_push` has to know whether such a push would help.
fn supposed_call(call: Call, way: WayOut) -> Call {
  claim supposes(result, call, way)

  (taxi, push) = (Answer.known(Workaround.taxi.fact), Answer.known(Workaround.push.fact))
  match way {
    :taxi => call.after(taxi)
    :push => call.after(push)
    :both => call.after(taxi).after(push)
  }
}

// What still has to be asked before a push can be offered, to put a truck back in the running.
pub fn question_before_push(trucks: [Truck], call: Call) -> Question? {
  spec push_helps = would_help(trucks, call, :push, :in_the_running)
    or (would_help(trucks, call, :both, :in_the_running)
      and not would_help(trucks, call, :taxi, :in_the_running))

  claim if result is some(question) {
    question is :wheels | :vehicle | :ground and call.fact(question) is none
  }

  claim (result is not none) == (push_helps and might_move(call) and not is_known_to_move(call))

  is_hopeless = obstacles(:push).any(fact => call.fact(fact.question()) == fact)
  is_wanted = is_worthwhile(trucks, call, :push, :in_the_running)
    or is_worthwhile(trucks, call, :both, :in_the_running)
  if is_hopeless or not is_wanted { return none }
  obstacles(:push).first_where(fact => call.allows(fact)).map(fact => fact.question())
}

// Whether the call has to go to another company.
pub fn must_pass_on(trucks: [Truck], call: Call) -> Bool {
  // Nobody is turned away whom we could have helped, however the unknowns turn out.
  claim every truck in trucks {
    every stranded: Situation {
      if result and is_as_said(call, stranded) { is_beyond_help(truck, stranded) }
    }
  }

  is_hopeless = ways_out(trucks, call, :in_the_running).is_empty()
    and question_before_push(trucks, call) is none

  prove every truck in trucks {
    every stranded: Situation {
      if has_no_way_out(truck, call) and is_as_said(call, stranded) {
        is_beyond_help(truck, stranded)
      }
    }
  } by {
    the_ways_out_are_all_there_is(truck, call, stranded)
  }

  is_hopeless
}
