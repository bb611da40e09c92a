// The rules, put into words. A limit is worded from `accepts`, so that the two can't disagree.
import ./call { Call }
import ./certainty
import ./questions { Fact, Question, Situation, Trouble, Vehicle }
import ./reasons { breaks_limit, refused_tire }
import ./roadside { hauls_it, mends_it }
import ./suggestion { settled_by }
import ./truck { Truck }
import ./verdict { judge, judge_stage }

pub fn feet_and_inches(inches: Int) -> Text {
  if inches % 12 == 0 { "{inches / 12} ft" } else { "{inches / 12} ft {inches % 12} in" }
}

// Joins words as in "a, b or c".
pub fn listing(items: [Text], conjunction: Str) -> Text {
  if items.size < 2 { return items.join("") }
  "{items[..items.size - 1].join(", ")} {conjunction} {items[items.size - 1]}"
}

table trouble_noun(trouble: Trouble) -> Text {
  :battery   => "a dead battery"
  :lockout   => "a lockout"
  :fuel      => "an empty tank"
  :flat      => "a flat with a spare"
  :no_spare  => "a flat with no spare"
  :breakdown => "a breakdown"
}

pub table vehicle_noun(vehicle: Vehicle) -> Text {
  :motorcycle => "a motorcycle"
  :car        => "a car"
  :suv        => "an SUV"
  :motorhome  => "a motorhome"
}

// The truck's limit on one question.
pub fn limit(truck: Truck, question: Question) -> Text {
  match question {
    :trouble if truck.has(:jack) => "{repairs(truck)} {tires(truck)}"
    :trouble => repairs(truck)
    :vehicle => loads(truck)
    :ceiling => "Stands {feet_and_inches(truck.inches_tall)} tall."
    :ground if truck.accepts(:ground(:mud)) => "Drives on any ground."
    :ground if truck.accepts(:ground(:gravel)) => "Needs pavement, gravel or dirt."
    :ground => "Needs pavement."
    :wheels if truck.accepts(:wheels(:stuck)) => "Copes with stuck wheels."
    :wheels => "Needs wheels that roll."
    :drive if truck.accepts(:drive(:all_wheel)) => "Is safe for any driven wheels."
    :drive if truck.accepts(:drive(:rear)) => "Tows only front- or rear-wheel drive."
    :drive => "Tows only front-wheel drive."
    :riders => "Seats {truck.seats.with_noun("rider", "riders")}."
  }
}

// What a card says against an answer that rules the truck out.
pub fn complaint(truck: Truck, call: Call, fact: Fact) -> Text {
  match fact {
    :trouble(_) => if truck.accepts(fact) { tires(truck) } else { repairs(truck) }
    :vehicle(vehicle) if refused_tire(truck, call) is not none => {
      refusal = "Can't change {vehicle_noun(vehicle)}'s tire."
      if breaks_limit(truck, call, :vehicle) { "{refusal} {loads(truck)}" } else { refusal }
    }
    else => limit(truck, fact.question())
  }
}

fn repairs(truck: Truck) -> Text {
  fixed = Trouble.all.filter(trouble => truck.accepts(:trouble(trouble))).map(trouble_noun)
  if fixed.is_empty() { "Makes no repairs." } else { "Fixes only {listing(fixed, "or")}." }
}

fn tires(truck: Truck) -> Text {
  served = Vehicle.all.filter(vehicle => truck.changes_tires_on(vehicle)).map(vehicle_noun)
  "Changes tires only on {listing(served, "or")}."
}

fn loads(truck: Truck) -> Text {
  towed = Vehicle.all.filter(vehicle => truck.accepts(:vehicle(vehicle))).map(vehicle_noun)
  if towed.is_empty() { "Doesn't tow." } else { "Tows only {listing(towed, "or")}." }
}

// What a truck that will work is going to do.
pub fn plan(truck: Truck, call: Call) -> Text {
  claim every found: Situation {
    if judge(truck, call) == :will_work and call.could_be(found) {
      (result == "Fixes it on the spot" and mends_it(truck, found))
        or (result == "Tows it to a shop" and hauls_it(truck, found) and not mends_it(truck, found))
        or (result == "Fixes it or tows it" and hauls_it(truck, found))
    }
  }

  claim (result == "Fixes it or tows it") == (judge_stage(truck, call, :fix) == :might_work)

  proof certainty.a_certain_truck_fixes_or_tows(truck, call)
  proof certainty.fixes_are_exact(truck, call)

  match judge_stage(truck, call, :fix) {
    :will_work => "Fixes it on the spot"
    :might_work => "Fixes it or tows it"
    :ruled_out => "Tows it to a shop"
  }
}

// What asking this question would achieve.
pub fn payoff(trucks: [Truck], call: Call, question: Question) -> Text {
  maybes = trucks.count(truck => judge(truck, call) == :might_work).with_noun("maybe", "maybes")
  settled = question.facts().map(fact => settled_by(trucks, call, fact)).sorted()
  (fewest, most) = (settled[0], settled[settled.size - 1])
  if most == 0 {
    return "Settles no maybe by itself, but can with another answer."
  }

  if fewest == most { return "Settles {most} of {maybes}, if the caller knows." }

  average = F64(settled.sum()) / F64(settled.size)
  "Settles {fewest} to {most} of {maybes}, or {average.to_fixed(1)} on average."
}

// How to help a caller who doesn't know.
pub table tip(question: Question) -> Str {
  :trouble => "Clicks and dim lights usually mean the battery. A spare often hides under the trunk's floor."
  :vehicle => "A minivan counts as an SUV, and a box truck as a motorhome."
  :ceiling => "The height is posted over the entrance. Between two choices, pick the lower."
  :ground  => "Go by the worst stretch between the road and the vehicle."
  :wheels  => "If it won't shift into neutral, or a wheel is bent or jammed, they won't roll."
  :drive   => "Have them look on the back for a badge such as AWD or 4×4, or in the manual."
  :riders  => "Count the driver and every child. Each one needs a seat belt."
}
