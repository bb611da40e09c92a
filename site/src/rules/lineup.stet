// The fleet, sorted into its three groups.
import ./call { Answer, Call }
import ./truck { Truck }
import ./verdict { Verdict, judge, judge_stage }

// The trucks that have this verdict. Those that are sure to fix the trouble on the spot come first,
// since that spares the caller a tow, and then the nearest.
pub fn group(trucks: [Truck], call: Call, verdict: Verdict) -> List<Truck> {
  claim is_permutation(result, trucks.filter(truck => judge(truck, call) == verdict))

  var found = trucks.filter(truck => judge(truck, call) == verdict)
  found.sort_by(truck => (judge_stage(truck, call, :fix) != :will_work, truck.minutes_away))
  found
}

pub fn best(trucks: [Truck], call: Call) -> Truck? {
  claim if result is some(truck) { judge(truck, call) == :will_work }
  claim (result is none) == trucks.all(truck => judge(truck, call) != :will_work)

  group(trucks, call, :will_work).first()
}

// The number that's shown beside a choice.
pub fn count_after(trucks: [Truck], call: Call, answer: Answer, verdict: Verdict) -> Int {
  claim result == group(trucks, call.after(answer), verdict).size

  next = call.after(answer)
  trucks.count(truck => judge(truck, next) == verdict)
}
