// The proof that the ways out are judged rightly, and that none is missed. The terms that the
// claims use come first, then two claims that span several functions, and then the lemmas.
part of workarounds

spec fn helps_after(truck: Truck, call: Call, way: WayOut, goal: Goal) -> Bool {
  match goal {
    :in_the_running => might_help_after(truck, call, way)
    :certain => always_helps_after(truck, call, way)
  }
}

spec fn might_help_after(truck: Truck, call: Call, way: WayOut) -> Bool {
  any found: Situation {
    call.could_be(found) and can_help(truck, supposing(way, found))
  }
}

spec fn always_helps_after(truck: Truck, call: Call, way: WayOut) -> Bool {
  every found: Situation {
    if call.could_be(found) { can_help(truck, supposing(way, found)) }
  }
}

spec fn supposing(way: WayOut, found: Situation) -> Situation {
  Situation {
    ..found,
    riders: if way == :push { found.riders } else { :nobody },
    ceiling: if way == :taxi { found.ceiling } else { :open_sky },
  }
}

spec fn might_move(call: Call) -> Bool {
  call.fact(:wheels) != Fact.wheels(:stuck)
    and call.fact(:vehicle) != Fact.vehicle(:motorhome)
    and call.fact(:ground) != Fact.ground(:mud)
}

spec fn is_known_to_move(call: Call) -> Bool {
  call.fact(:wheels) == Fact.wheels(:rolling)
    and call.fact(:vehicle) is some(:vehicle(vehicle))
    and vehicle != :motorhome
    and call.fact(:ground) is some(:ground(:pavement | :gravel))
}

spec fn is_beyond_help(truck: Truck, stranded: Situation) -> Bool {
  not can_help(truck, stranded)
    and not can_help(truck, once_taxied(stranded))
    and not can_help(truck, once_pushed(stranded))
    and not can_help(truck, once_taxied(once_pushed(stranded)))
}

pub spec fn is_as_said(call: Call, stranded: Situation) -> Bool {
  every question: Question {
    if call.answer(question) is some(:known(fact)) { stranded.fact(question) == fact }
  }
}

spec fn once_arranged(call: Call, stranded: Situation) -> Situation {
  moved = if call.has(:push) { once_pushed(stranded) } else { stranded }
  if call.has(:taxi) { once_taxied(moved) } else { moved }
}

// Whether `next` is the call with this way out taken for granted.
spec fn supposes(next: Call, call: Call, way: WayOut) -> Bool {
  every question: Question {
    next.fact(question) == match question {
      :riders if way != :push => some(Fact.riders(:nobody))
      :ceiling if way != :taxi => some(Fact.ceiling(:open_sky))
      else => call.fact(question)
    }
  }
}

// Taking a way out changes just the facts that were supposed when it was offered.
pub proof fn a_way_out_does_what_was_supposed(
  trucks: [Truck],
  call: Call,
  way: WayOut,
  goal: Goal,
) {
  require ways_out(trucks, call, goal).has(way)

  claim supposes(call.arranging(way.workarounds), call, way)
}

// Whatever has been arranged, and whichever answers have changed since, a certain truck can help a
// caller whose answers are true.
pub proof fn certainty_never_rests_on_a_hope(truck: Truck, call: Call, stranded: Situation) {
  require judge(truck, call) == :will_work and is_as_said(call, stranded)

  spec found = once_arranged(call, stranded)

  claim can_help(truck, found)

  certainty.verdicts_are_exact(truck, call)
  prove call.could_be(found)
}

proof fn a_supposed_verdict_is_exact(truck: Truck, call: Call, way: WayOut, next: Call) {
  require supposes(next, call, way)

  claim (judge(truck, next) != :ruled_out) == might_help_after(truck, call, way)

  certainty.verdicts_are_exact(truck, next)
  prove every found: Situation {
    if call.could_be(found) { next.could_be(supposing(way, found)) }
  }

  lucky = certainty.decisive(truck, call, true)
  prove call.could_be(lucky)
  certainty.limits_match_the_roadside(truck, supposing(way, lucky))
  prove judge_stage(truck, next, :fix) == judge_stage(truck, call, :fix)
  prove every question: Question {
    question is :trouble | :vehicle
      or judge_limit(truck, next, question) == :ruled_out
      or truck.accepts(supposing(way, lucky).fact(question))
  }

  // So a truck that isn't ruled out can help when every unknown goes its way.
  prove if judge(truck, next) != :ruled_out { can_help(truck, supposing(way, lucky)) }
}

proof fn a_supposed_certainty_is_exact(truck: Truck, call: Call, way: WayOut, next: Call) {
  require supposes(next, call, way)

  claim (judge(truck, next) == :will_work) == always_helps_after(truck, call, way)

  certainty.verdicts_are_exact(truck, next)
  prove every found: Situation {
    if call.could_be(found) { next.could_be(supposing(way, found)) }
  }

  // Whatever the driver could find afterwards comes from something that the caller could have
  // meant.
  meant = certainty.decisive(truck, call, true)
  prove call.could_be(meant)
  prove every found: Situation {
    if next.could_be(found) {
      call.could_be(undoing(way, found, meant))
        and supposing(way, undoing(way, found, meant)) == found
    }
  }
}

spec fn undoing(way: WayOut, found: Situation, meant: Situation) -> Situation {
  Situation {
    ..found,
    riders: if way == :push { found.riders } else { meant.riders },
    ceiling: if way == :taxi { found.ceiling } else { meant.ceiling },
  }
}

spec fn is_as_certain_as_supposed(trucks: [Truck], call: Call, way: WayOut) -> Bool {
  every truck in trucks {
    if (way == :taxi or is_known_to_move(call)) and always_helps_after(truck, call, way) {
      judge(truck, call.arranging(way.workarounds)) == :will_work
    }
  }
}

proof fn arranging_keeps_what_was_certain(trucks: [Truck], call: Call, way: WayOut) {
  claim is_as_certain_as_supposed(trucks, call, way)

  if way == :taxi or is_known_to_move(call) {
    next = call.arranging(way.workarounds)
    prove supposes(next, call, way)
    prove every truck in trucks {
      (judge(truck, next) == :will_work) == always_helps_after(truck, call, way)
    } by {
      a_supposed_certainty_is_exact(truck, call, way, next)
    }
  }
}

spec fn has_no_way_out(truck: Truck, call: Call) -> Bool {
  not might_help_after(truck, call, :taxi)
    and not (might_move(call) and might_help_after(truck, call, :both))
}

// A taxi or a push never hinders a truck, so it's enough to try all that can be done.
proof fn the_ways_out_are_all_there_is(truck: Truck, call: Call, stranded: Situation) {
  claim if has_no_way_out(truck, call) and is_as_said(call, stranded) {
    is_beyond_help(truck, stranded)
  }

  found = once_arranged(call, stranded)
  if has_no_way_out(truck, call) and is_as_said(call, stranded) {
    prove call.could_be(found)
    prove not can_help(truck, supposing(:taxi, found))
    prove if might_move(call) { not can_help(truck, supposing(:both, found)) }
    prove might_move(call) or once_pushed(stranded) == stranded
  }
}
