// The fleet, sorted into its three groups.
import ./call { Answer, Call }
import ./certainty { is_sure_to_fix }
import ./truck { Truck }
import ./verdict { Verdict, judge, judge_stage }

// The trucks that have this verdict. Those that are sure to fix the trouble on the spot come first,
// since that spares the caller a tow, and then the nearest.
pub fn group(trucks: [Truck], call: Call, verdict: Verdict) -> List<Truck> {
  claim is_permutation(result, trucks.filter(truck => judge(truck, call) == verdict))
  claim every later in 0..result.size {
    every earlier in 0..later { not is_better(result[later], result[earlier], call) }
  }

  prove every truck: Truck {
    (judge_stage(truck, call, :fix) == :will_work) == is_sure_to_fix(truck, call)
  } by {
    certainty.fixes_are_exact(truck, call)
  }

  var found = trucks.filter(truck => judge(truck, call) == verdict)
  found.sort_by(truck => (judge_stage(truck, call, :fix) != :will_work, truck.minutes_away))
  found
}

// A group as its cards are shown. The busy trucks follow the free ones.
pub fn free_first(members: [Truck], free: [Truck]) -> List<Truck> {
  claim is_permutation(result, members)
  claim result.filter(truck => free.has(truck)) == members.filter(truck => free.has(truck))
  claim result.filter(truck => not free.has(truck)) == members.filter(truck => not free.has(truck))
  claim every later in 0..result.size {
    every earlier in 0..later {
      if free.has(result[later]) { free.has(result[earlier]) }
    }
  }

  members.filter(truck => free.has(truck)) + members.filter(truck => not free.has(truck))
}

// Whether some truck will work, but none that's free will.
pub fn must_wait(trucks: [Truck], free: [Truck], call: Call) -> Bool {
  claim result
    == (trucks.any(truck => judge(truck, call) == :will_work)
      and free.all(truck => judge(truck, call) != :will_work))

  best(trucks, call) is not none and best(free, call) is none
}

// The truck to recommend.
pub fn best(trucks: [Truck], call: Call) -> Truck? {
  claim if result is some(truck) { trucks.has(truck) and judge(truck, call) == :will_work }
  claim if result is some(truck) {
    every other in trucks {
      if judge(other, call) == :will_work { not is_better(other, truck, call) }
    }
  }

  claim (result is none) == trucks.all(truck => judge(truck, call) != :will_work)

  group(trucks, call, :will_work).first()
}

pub spec fn is_better(truck: Truck, other: Truck, call: Call) -> Bool {
  if is_sure_to_fix(truck, call) != is_sure_to_fix(other, call) {
    return is_sure_to_fix(truck, call)
  }

  truck.minutes_away < other.minutes_away
}

// The number that's shown beside a choice.
pub fn count_after(trucks: [Truck], call: Call, answer: Answer, verdict: Verdict) -> Int {
  claim result == group(trucks, call.after(answer), verdict).size

  next = call.after(answer)
  trucks.count(truck => judge(truck, next) == verdict)
}
