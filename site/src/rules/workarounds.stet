// What a dispatcher can arrange when every truck is ruled out, or the caller can't find out.
import ./call { Answer, Call, Workaround, obstacles }
import ./certainty
import ./questions { Fact, Question, Situation }
import ./roadside { can_help, once_pushed, once_taxied }
import ./truck { Truck }
import ./verdict { judge, judge_limit, judge_stage }

part proofs/workarounds

pub table WayOut | label: Str                               | workarounds: List<Workaround> {
  taxi           | "Call a taxi for the riders"             | [:taxi]
  push           | "Push it into the open"                  | [:push]
  both           | "Call a taxi, and push it into the open" | [:taxi, :push]
}

// The ways out that are sure to be possible, and would put some truck back in the running.
pub fn ways_out(trucks: [Truck], call: Call) -> List<WayOut> {
  claim result.has(:taxi) == would_help(trucks, call, :taxi)
  claim result.has(:push) == (would_help(trucks, call, :push) and is_sure_to_move(call))
  claim result.has(:both)
    == (would_help(trucks, call, :both)
      and is_sure_to_move(call)
      and not result.has(:taxi)
      and not result.has(:push))

  WayOut.all.filter(
    way => way.workarounds.all(part => call.can_arrange(part)) and is_worthwhile(trucks, call, way)
  )
}

// The ways out that are sure to be possible, and would make one of these trucks certain.
pub fn sure_ways_out(trucks: [Truck], call: Call) -> List<WayOut> {
  claim result.has(:taxi) == is_sure_to_help(trucks, call, :taxi)
  claim result.has(:push) == (is_sure_to_help(trucks, call, :push) and is_sure_to_move(call))
  claim result.has(:both)
    == (is_sure_to_help(trucks, call, :both)
      and is_sure_to_move(call)
      and not result.has(:taxi)
      and not result.has(:push))

  // Nobody is put to the trouble, only to be left without a truck.
  claim every way in result {
    any truck in trucks { judge(truck, call.arranging(way.workarounds)) == :will_work }
  }

  is_one_enough = makes_certain(trucks, call, :taxi) or makes_certain(trucks, call, :push)
  WayOut.all.filter(
    way => makes_certain(trucks, call, way) and not (way == :both and is_one_enough)
  )
}

fn makes_certain(trucks: [Truck], call: Call, way: WayOut) -> Bool {
  claim result == (is_sure_to_help(trucks, call, way) and (way == :taxi or is_sure_to_move(call)))

  if not way.workarounds.all(part => call.can_arrange(part)) { return false }
  next = call.arranging(way.workarounds)

  prove supposes(next, call, way)
  prove every truck in trucks {
    (judge(truck, next) == :will_work) == always_helps_after(truck, call, way)
  } by {
    a_supposed_certainty_is_exact(truck, call, way, next)
  }

  trucks.any(truck => judge(truck, next) == :will_work)
}

// What still has to be asked before a push that would help can be offered.
pub fn question_before_push(trucks: [Truck], call: Call) -> Question? {
  spec push_helps = would_help(trucks, call, :push)
    or (would_help(trucks, call, :both) and not would_help(trucks, call, :taxi))

  claim if result is some(question) {
    question is :wheels | :vehicle | :ground and call.fact(question) is none
  }

  claim (result is not none) == (push_helps and might_move(call) and not is_sure_to_move(call))

  is_hopeless = obstacles(:push).any(fact => call.fact(fact.question()) == fact)
  is_wanted = is_worthwhile(trucks, call, :push) or is_worthwhile(trucks, call, :both)
  if is_hopeless or not is_wanted { return none }
  obstacles(:push).first_where(fact => call.allows(fact)).map(fact => fact.question())
}

// Whether the call has to go to another company.
pub fn must_pass_on(trucks: [Truck], call: Call) -> Bool {
  // Nobody is turned away whom we could have helped, however the unknowns turn out.
  claim every truck in trucks {
    every stranded: Situation {
      if result and is_as_said(call, stranded) { is_beyond_help(truck, stranded) }
    }
  }

  is_hopeless = ways_out(trucks, call).is_empty() and question_before_push(trucks, call) is none

  prove every truck in trucks {
    every stranded: Situation {
      if has_no_way_out(truck, call) and is_as_said(call, stranded) {
        is_beyond_help(truck, stranded)
      }
    }
  } by {
    the_ways_out_are_all_there_is(truck, call, stranded)
  }

  is_hopeless
}

// A caller isn't put to both troubles where one might do.
fn is_worthwhile(trucks: [Truck], call: Call, way: WayOut) -> Bool {
  if way == :both and (would_help(trucks, call, :taxi) or would_help(trucks, call, :push)) {
    return false
  }

  would_help(trucks, call, way)
}

// Whether some truck would be back in the running, supposing that the way out could be taken.
fn would_help(trucks: [Truck], call: Call, way: WayOut) -> Bool {
  claim result == any truck in trucks { might_help_after(truck, call, way) }

  (taxi, push) = (Answer.known(Workaround.taxi.fact), Answer.known(Workaround.push.fact))
  next = match way {
    :taxi => call.after(taxi)
    :push => call.after(push)
    :both => call.after(taxi).after(push)
  }

  prove supposes(next, call, way)
  prove every truck in trucks {
    (judge(truck, next) != :ruled_out) == might_help_after(truck, call, way)
  } by {
    a_supposed_verdict_is_exact(truck, call, way, next)
  }

  trucks.any(truck => judge(truck, next) != :ruled_out)
}
