import ./callers
import ./fleet { trucks }
import ./helpers { named }
import ./lineup
import ./link
import ./suggestion

test "following the suggestions gets every caller a truck" {
  var sent = List<Text>()
  for caller in callers.all {
    var call = Call()
    while suggestion.next_question(trucks, call) is some(question) {
      call = Call.of(call.given() + [caller.meaning(question)])
    }

    truck = lineup.best(trucks, call) else panic("no truck is certain")
    expect caller.outcome(call, truck) == :earned
    sent.push(truck.name)
  }

  expect sent == ["Mother Goose", "Zip", "Duchess", "Dolly", "Mudlark", "Donut"]
}

test "the right truck for the wrong reasons is only luck" {
  (marta, goose) = (callers.all[0], named("Mother Goose"))
  expect marta.outcome(Call(), goose) == :lucky
  expect marta.outcome(link.read("car.open_sky.pavement.riders-4"), goose) == :lucky
  expect marta.outcome(link.read("car.open_sky.pavement.riders-4"), named("Waffle")) == :wasted_trip
}

test "a guess is a slip even when it's right, but costs nothing unless it was relied on" {
  (marta, call) =
    (callers.all[0], link.read("car.eight_feet.pavement.riders-4.front.unsure-wheels"))
  expect marta.slips(call) == [:known(:drive(:front))]
  expect marta.outcome(call, named("Mother Goose")) == :earned
}

test "a caller replies to the question that was asked" {
  replies = Replies {
    trouble: "trouble",
    vehicle: "vehicle",
    ceiling: "ceiling",
    ground: "ground",
    wheels: "wheels",
    drive: "drive",
    riders: "riders",
  }

  question = each(Question.all)
  expect Caller { ..callers.all[0], replies }.reply(question) == question.name
}

test "a workaround in an edited link earns nothing in practice" {
  (marta, call) = (callers.all[0], link.read("car.eight_feet.pavement.rolling.taxi.push"))
  expect marta.slips(call).is_empty()
  expect marta.outcome(call, named("Mother Goose")) == :lucky
  expect marta.outcome(call, named("Pancake")) == :wasted_trip
}
