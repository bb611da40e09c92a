// The sentence to read to the caller. It promises a truck only if that truck will work.
import ./call { Call }
import ./questions { Question, Trouble }
import ./reasons { doubts, objections }
import ./truck { Truck }
import ./verdict { judge, judge_stage }
import ./wording { listing }

pub fn sentence(truck: Truck, call: Call) -> Text {
  who = "{truck.name}, our {truck.paint.name} {truck.body.label}"
  match judge(truck, call) {
    :will_work => "I'm sending {who}, which will be there in about {truck.minutes_away} minutes to {job(truck, call)}."
    :might_work => {
      unknowns = doubts(truck, call).map(thing_to_learn)
      "I may be able to send {who}, but first I need to know {listing(unknowns, "and")}."
    }
    :ruled_out => {
      excuses = objections(truck, call).map(fact => excuse(fact.question()))
      "I can't send {who}, because {listing(excuses, "and")}."
    }
  }
}

fn job(truck: Truck, call: Call) -> Text {
  match judge_stage(truck, call, :fix) {
    :will_work if call.fact(:trouble) is some(:trouble(trouble)) => repair(trouble)
    :ruled_out => tow(truck, call)
    else => "fix it or else {tow(truck, call)}"
  }
}

fn tow(truck: Truck, call: Call) -> Text {
  haul = if truck.has(:deck) { "carry it to a shop" } else { "tow it to a shop" }
  match call.fact(:riders) {
    some(:riders(:one)) => "{haul}, with a seat for you in the cab"
    some(:riders(riders)) if riders.count > 1 => "{haul}, with seats for the {riders.name} of you"
    else => haul
  }
}

table repair(trouble: Trouble) -> Text {
  :battery   => "give you a jump start"
  :lockout   => "get you back in"
  :fuel      => "bring you some gas"
  :flat      => "put on your spare"
  :no_spare  => "fit a new tire"
  :breakdown => "get you going"
}

table thing_to_learn(question: Question) -> Text {
  :trouble => "what's wrong"
  :vehicle => "what you're driving"
  :ceiling => "how low the ceiling is"
  :ground  => "what it's parked on"
  :wheels  => "whether the wheels roll"
  :drive   => "which wheels are driven"
  :riders  => "how many need a lift"
}

table excuse(question: Question) -> Text {
  :trouble => "it can't fix that at the roadside"
  :vehicle => "it isn't built to tow your vehicle"
  :ceiling => "it's too tall for your ceiling"
  :ground  => "it would get stuck on the way in"
  :wheels  => "it needs wheels that roll"
  :drive   => "its tow would harm your transmission"
  :riders  => "its cab can't seat everyone"
}
