// What a dispatcher can arrange when every truck is ruled out.
import ./call { Call, Workaround, obstacles }
import ./certainty
import ./questions { Fact, Question, Situation }
import ./roadside { can_help, once_pushed, once_taxied }
import ./truck { Truck }
import ./verdict { judge }

// The workarounds that are sure to be possible, and would put some truck back in the running.
pub fn ways_out(trucks: [Truck], call: Call) -> List<Workaround> {
  claim result.has(:taxi) == would_help(trucks, call, :taxi)
  claim result.has(:push) == (would_help(trucks, call, :push) and is_sure_to_move(call))

  Workaround.all.filter(way => call.can_arrange(way) and would_help(trucks, call, way))
}

// What still has to be asked before a push that would help can be offered.
pub fn question_before_push(trucks: [Truck], call: Call) -> Question? {
  spec might_move = call.fact(:wheels) != Fact.wheels(:stuck)
    and call.fact(:vehicle) != Fact.vehicle(:motorhome)
    and call.fact(:ground) != Fact.ground(:mud)

  claim if result is some(question) {
    question is :wheels | :vehicle | :ground and call.fact(question) is none
  }

  claim (result is not none)
    == (would_help(trucks, call, :push) and might_move and not is_sure_to_move(call))

  is_hopeless = obstacles(:push).any(fact => call.fact(fact.question()) == fact)
  if is_hopeless or not would_help(trucks, call, :push) { return none }
  obstacles(:push).first_where(fact => call.allows(fact)).map(fact => fact.question())
}

// Whether a call that's at a dead end has to go to another company.
pub fn must_pass_on(trucks: [Truck], call: Call) -> Bool {
  spec is_dead_end = every truck in trucks { judge(truck, call) == :ruled_out }

  // Nobody is turned away whom we could have helped, however the unknowns turn out.
  claim if result and is_dead_end {
    every truck in trucks {
      every stranded: Situation {
        if is_as_said(call, stranded) { is_beyond_help(truck, stranded) }
      }
    }
  }

  ways_out(trucks, call).is_empty()
}

spec fn is_beyond_help(truck: Truck, stranded: Situation) -> Bool {
  not can_help(truck, stranded)
    and not can_help(truck, once_taxied(stranded))
    and not can_help(truck, once_pushed(stranded))
    and not can_help(truck, once_taxied(once_pushed(stranded)))
}

// Whether some truck would be back in the running, supposing that the workaround could be done.
fn would_help(trucks: [Truck], call: Call, way: Workaround) -> Bool {
  claim result == any truck in trucks { judge(truck, call.after(:known(way.fact))) != :ruled_out }

  next = call.after(:known(way.fact))
  trucks.any(truck => judge(truck, next) != :ruled_out)
}

spec fn is_sure_to_move(call: Call) -> Bool {
  call.fact(:wheels) == Fact.wheels(:rolling)
    and call.fact(:vehicle) is some(:vehicle(vehicle))
    and vehicle != :motorhome
    and call.fact(:ground) is some(:ground(:pavement | :gravel))
}

// Whatever has been arranged, and whichever answers have changed since, a certain truck can help a
// caller whose answers are true.
pub proof fn certainty_never_rests_on_a_hope(truck: Truck, call: Call, stranded: Situation) {
  require judge(truck, call) == :will_work and is_as_said(call, stranded)

  spec found = once_arranged(call, stranded)

  claim can_help(truck, found)

  certainty.verdicts_are_exact(truck, call)
  prove call.could_be(found)
}

spec fn is_as_said(call: Call, stranded: Situation) -> Bool {
  every question: Question {
    if call.answer(question) is some(:known(fact)) { stranded.fact(question) == fact }
  }
}

spec fn once_arranged(call: Call, stranded: Situation) -> Situation {
  moved = if call.has(:push) { once_pushed(stranded) } else { stranded }
  if call.has(:taxi) { once_taxied(moved) } else { moved }
}
