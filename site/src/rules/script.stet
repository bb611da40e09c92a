// What to read to the caller. It promises a truck only if that truck will work.
import ./call { Call }
import ./certainty
import ./questions { Question, Riders, Situation, Trouble }
import ./reasons { breaks_limit, doubts, objections, refused_tire }
import ./roadside { can_help, hauls_it, mends_it, once_pushed, once_taxied }
import ./truck { Truck }
import ./verdict { judge, judge_stage }
import ./wording { listing, vehicle_noun }
import ./workarounds { is_as_said }

pub fn sentence(truck: Truck, call: Call) -> Text {
  spec verdict = judge(truck, call)

  claim result.starts_with("I'm sending ") == (verdict == :will_work)
  claim result.starts_with("I may be able to send ") == (verdict == :might_work)
  claim result.starts_with("I can't send ") == (verdict == :ruled_out)
  claim if verdict == :will_work {
    result.starts_with("I'm sending {truck.name},")
      and result.ends_with(" to {job(truck, call)}.{arrangements(truck, call)}")
  }

  who = introduction(truck)
  match judge(truck, call) {
    :will_work => "I'm sending {who}, which will be there in about {truck.minutes_away} minutes to {job(truck, call)}.{arrangements(truck, call)}"
    :might_work => {
      unknowns = doubts(truck, call).map(thing_to_learn)
      "I may be able to send {who}, but first I need to know {listing(unknowns, "and")}."
    }
    :ruled_out => {
      excuses = objections(truck, call).flat_map(fact => excuses_for(truck, call, fact.question()))
      "I can't send {who}, because {listing(excuses, "and")}."
    }
  }
}

pub const on_hold =
  "The trucks that can do this are all busy. I'll call you back as soon as one is free."

// What to read to the caller who's on the line, who mustn't be promised someone else's truck.
pub fn offer(truck: Truck, free: [Truck], call: Call) -> Text {
  claim if judge(truck, call) == :will_work and not free.has(truck) {
    result.starts_with("{truck.name}, our ")
      and result.ends_with(", can do this, but is busy with another call.")
  } else {
    result == sentence(truck, call)
  }

  if free.has(truck) or judge(truck, call) != :will_work { return sentence(truck, call) }
  "{introduction(truck)}, can do this, but is busy with another call."
}

fn introduction(truck: Truck) -> Text { "{truck.name}, our {truck.paint.name} {truck.body.label}" }

// The caller only knows what's read to them. If they do just that, the promised truck can help.
pub proof fn doing_as_told_is_enough(truck: Truck, call: Call, stranded: Situation) {
  require judge(truck, call) == :will_work and is_as_said(call, stranded)

  spec words = sentence(truck, call)
  spec moved = if asks_for_push(words) { once_pushed(stranded) } else { stranded }

  claim can_help(truck, if tells_of_taxi(words) { once_taxied(moved) } else { moved })

  prove if call.has(:taxi) { tells_of_taxi(words) }
  prove if needs_the_push(truck, call) { asks_for_push(words) }
  workarounds.certainty_never_rests_on_a_hope(truck, call, stranded)
  prove if not needs_the_push(truck, call) {
    can_help(truck, if call.has(:taxi) { once_taxied(stranded) } else { stranded })
  }
}

// What the caller has to know of a push or a taxi. A truck that fits anyway spares them the push.
fn arrangements(truck: Truck, call: Call) -> Text {
  claim asks_for_push(result) == needs_the_push(truck, call)
  claim tells_of_taxi(result) == call.has(:taxi)
  claim needs_the_push(truck, call) or call.has(:taxi) or result.is_empty()

  proof certainty.verdicts_are_exact(truck, call.calling_off(:push))

  var words = ""
  if call.has(:push) and judge(truck, call.calling_off(:push)) != :will_work {
    words += " Please have it pushed into the open before then."
  }

  if call.has(:taxi) { words += " A taxi will come for the riders." }
  words
}

fn job(truck: Truck, call: Call) -> Text {
  proved require judge(truck, call) == :will_work

  claim every found: Situation {
    if call.could_be(found) { is_kept(result, truck, found) }
  }

  claim result.starts_with("fix it or else ") == (judge_stage(truck, call, :fix) == :might_work)
  claim if result == "put on your spare" or result == "fit a new tire" {
    call.said(:vehicle) is some(:vehicle(:car | :suv))
  }

  // No truck fixes a breakdown, so none is sure of a fix until the trouble is known.
  prove not truck.accepts(:trouble(:breakdown))
  proof certainty.a_certain_truck_fixes_or_tows(truck, call)
  proof certainty.fixes_are_exact(truck, call)

  match judge_stage(truck, call, :fix) {
    :will_work if call.fact(:trouble) is some(:trouble(trouble)) => repair(trouble)
    :ruled_out => tow(truck, call)
    else => "fix it or else {tow(truck, call)}"
  }
}

fn tow(truck: Truck, call: Call) -> Text {
  claim not result.starts_with("fix it or else ")
  claim every found: Situation {
    if call.could_be(found) and hauls_it(truck, found) { is_tow_kept(result, truck, found) }
  }

  prove Riders.two.name == "two" and Riders.three.name == "three" and Riders.four.name == "four"
  haul = if truck.has(:deck) { "carry it to a shop" } else { "tow it to a shop" }
  match call.fact(:riders) {
    some(:riders(:one)) => "{haul}, with a seat for you in the cab"
    some(:riders(riders)) if riders.count > 1 => "{haul}, with seats for the {riders.name} of you"
    else => haul
  }
}

table repair(trouble: Trouble) -> Text {
  :battery   => "give you a jump start"
  :lockout   => "get you back in"
  :fuel      => "bring you some gas"
  :flat      => "put on your spare"
  :no_spare  => "fit a new tire"
  :breakdown => "get you going"
}

table thing_to_learn(question: Question) -> Text {
  :trouble => "what's wrong"
  :vehicle => "what you're driving"
  :ceiling => "how low the ceiling is"
  :ground  => "what it's parked on"
  :wheels  => "whether the wheels roll"
  :drive   => "which wheels are driven"
  :riders  => "how many need a lift"
}

// One excuse speaks for both the flat and the vehicle.
fn excuses_for(truck: Truck, call: Call, question: Question) -> List<Text> {
  var excuses = List<Text>()
  if question == :vehicle and refused_tire(truck, call) is some(vehicle) {
    excuses.push("it can't change {vehicle_noun(vehicle)}'s tire")
  }

  if breaks_limit(truck, call, question) { excuses.push(excuse(question)) }
  excuses
}

table excuse(question: Question) -> Text {
  :trouble => "it can't fix that at the roadside"
  :vehicle => "it isn't built to tow your vehicle"
  :ceiling => "it's too tall for your ceiling"
  :ground  => "it would get stuck on the way in"
  :wheels  => "it needs wheels that roll"
  :drive   => "its tow would harm your transmission"
  :riders  => "its cab can't seat everyone"
}

spec fn tells_of_taxi(words: Str) -> Bool { words.ends_with(" A taxi will come for the riders.") }

spec fn asks_for_push(words: Str) -> Bool {
  words.ends_with(" Please have it pushed into the open before then.")
    or words.ends_with(
      " Please have it pushed into the open before then. A taxi will come for the riders."
    )
}

// Whether a push is arranged, and the trip could be wasted without it.
spec fn needs_the_push(truck: Truck, call: Call) -> Bool {
  call.has(:push) and any found: Situation {
    call.calling_off(:push).could_be(found) and not can_help(truck, found)
  }
}

// Whether the driver does what these words told the caller. Words that aren't listed never count.
spec fn is_kept(promise: Str, truck: Truck, found: Situation) -> Bool {
  if promise.strip_prefix("fix it or else ") is some(fallback) {
    return is_tow_kept(fallback, truck, found)
  }

  if not mends_it(truck, found) { return is_tow_kept(promise, truck, found) }

  (promise == "give you a jump start" and found.trouble == :battery)
    or (promise == "get you back in" and found.trouble == :lockout)
    or (promise == "bring you some gas" and found.trouble == :fuel)
    or (promise == "put on your spare" and found.trouble == :flat)
    or (promise == "fit a new tire" and found.trouble == :no_spare)
}

spec fn is_tow_kept(promise: Str, truck: Truck, found: Situation) -> Bool {
  haul = if truck.has(:deck) { "carry it to a shop" } else { "tow it to a shop" }
  seats = promise.strip_prefix(haul) else return false
  riders = found.riders.count

  hauls_it(truck, found)
    and (seats == ""
      or (seats == ", with a seat for you in the cab" and riders == 1)
      or (seats == ", with seats for the two of you" and riders == 2)
      or (seats == ", with seats for the three of you" and riders == 3)
      or (seats == ", with seats for the four of you" and riders == 4))
}
