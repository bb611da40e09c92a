// The proof that the ways out are judged rightly, and that none is missed.
part of workarounds

// Whether `next` is the call with this way out taken for granted.
spec fn supposes(next: Call, call: Call, way: WayOut) -> Bool {
  every question: Question {
    next.fact(question) == match question {
      :riders if way != :push => some(Fact.riders(:nobody))
      :ceiling if way != :taxi => some(Fact.ceiling(:open_sky))
      else => call.fact(question)
    }
  }
}

proof fn a_supposed_verdict_is_exact(truck: Truck, call: Call, way: WayOut, next: Call) {
  require supposes(next, call, way)

  claim (judge(truck, next) != :ruled_out) == might_help_after(truck, call, way)

  certainty.verdicts_are_exact(truck, next)
  prove every found: Situation {
    if call.could_be(found) { next.could_be(supposing(way, found)) }
  }

  lucky = certainty.decisive(truck, call, true)
  prove call.could_be(lucky)
  certainty.limits_match_the_roadside(truck, supposing(way, lucky))
  prove judge_stage(truck, next, :fix) == judge_stage(truck, call, :fix)
  prove every question: Question {
    question is :trouble | :vehicle
      or judge_limit(truck, next, question) == :ruled_out
      or truck.accepts(supposing(way, lucky).fact(question))
  }

  // So a truck that isn't ruled out can help when every unknown goes its way.
  prove if judge(truck, next) != :ruled_out { can_help(truck, supposing(way, lucky)) }
}

proof fn a_supposed_certainty_is_exact(truck: Truck, call: Call, way: WayOut, next: Call) {
  require supposes(next, call, way)

  claim (judge(truck, next) == :will_work) == always_helps_after(truck, call, way)

  certainty.verdicts_are_exact(truck, next)
  prove every found: Situation {
    if call.could_be(found) { next.could_be(supposing(way, found)) }
  }

  // Whatever the driver could find afterwards comes from something that the caller could have
  // meant.
  meant = certainty.decisive(truck, call, true)
  prove call.could_be(meant)
  prove every found: Situation {
    if next.could_be(found) {
      call.could_be(undoing(way, found, meant))
        and supposing(way, undoing(way, found, meant)) == found
    }
  }
}

spec fn undoing(way: WayOut, found: Situation, meant: Situation) -> Situation {
  Situation {
    ..found,
    riders: if way == :push { found.riders } else { meant.riders },
    ceiling: if way == :taxi { found.ceiling } else { meant.ceiling },
  }
}

spec fn has_no_way_out(truck: Truck, call: Call) -> Bool {
  not might_help_after(truck, call, :taxi)
    and not (might_move(call) and might_help_after(truck, call, :both))
}

// A taxi or a push never hinders a truck, so it's enough to try all that can be done.
proof fn the_ways_out_are_all_there_is(truck: Truck, call: Call, stranded: Situation) {
  claim if has_no_way_out(truck, call) and is_as_said(call, stranded) {
    is_beyond_help(truck, stranded)
  }

  found = once_arranged(call, stranded)
  if has_no_way_out(truck, call) and is_as_said(call, stranded) {
    prove call.could_be(found)
    prove not can_help(truck, supposing(:taxi, found))
    prove if might_move(call) { not can_help(truck, supposing(:both, found)) }
    prove might_move(call) or once_pushed(stranded) == stranded
  }
}
