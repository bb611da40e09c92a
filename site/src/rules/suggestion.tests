import ./call { Answer }
import ./fleet
import ./helpers { knowing, named, on_the_street }
import ./link

test "on a new call, the ground settles the most, ahead of the ceiling" {
  settled = Question.all.map(
    question => question.facts().map(fact => settled_by(fleet.trucks, Call(), fact))
  )
  expect settled[Int(Question.ceiling)] == [0, 0, 1, 5, 7, 10]
  expect settled[Int(Question.ground)] == [0, 8, 12]
  expect next_question(fleet.trucks, Call()) == some(:ground)
}

test "a question with many choices doesn't win by their total" {
  // The riders rule Limbo out on 4 choices of 6, and the vehicle on 3 of 4.
  expect next_question([named("Limbo")], knowing(on_the_street)) == some(:vehicle)
}

test "a question that got “not sure” isn't suggested again, but can be revisited" {
  call = Call.of([:not_sure(:ground), :not_sure(:drive)])
  expect next_question(fleet.trucks, call) == some(:ceiling)
  expect question_to_revisit(fleet.trucks, call) == some(:ground)
}

test "a question that only helps together with another is still suggested" {
  trucks = [named("Captain Hook")]
  call = knowing(on_the_street + [Fact.vehicle(:car), Fact.riders(:one)]).after(:not_sure(:trouble))
  expect worth(trucks, call, :wheels) == 0 and worth(trucks, call, :drive) == 0
  expect next_question(trucks, call) == some(:wheels)
}

// How many maybes each question settles, in sixtieths, and how many are waiting on it.
fn scores(call: Call, questions: [Question]) -> List<(Int, Int)> {
  questions.map(
    question => (worth(fleet.trucks, call, question), waiting_on(fleet.trucks, call, question))
  )
}

test "a tie goes to the question that more maybes wait on, even if it's the later one" {
  call = link.read("open_sky.pavement.rolling.riders-2")
  expect scores(call, [:trouble, :vehicle]) == [(330, 7), (330, 9)]
  expect next_question(fleet.trucks, call) == some(:vehicle)

  unsure = call.after(:not_sure(:trouble)).after(:not_sure(:vehicle))
  expect question_to_revisit(fleet.trucks, unsure) == some(:vehicle)
}

test "if that's a tie too, it goes to the earlier question" {
  call = link.read("breakdown.car.six_feet.pavement")
  expect scores(call, [:wheels, :drive, :riders]) == [(30, 1), (40, 1), (40, 1)]
  expect next_question(fleet.trucks, call) == some(:drive)

  unsure = call.after(:not_sure(:riders)).after(:not_sure(:drive)).after(:not_sure(:wheels))
  expect question_to_revisit(fleet.trucks, unsure) == some(:drive)
}

test "nothing is suggested once no maybes are left" {
  expect next_question(fleet.trucks, knowing([:ground(:mud), :ceiling(:six_feet)])) is none
  expect next_question([], Call()) is none
}

test "there's something to ask or revisit just while there are maybes" (answers: List<Answer>) {
  (trucks, call) = (fleet.trucks, Call.of(answers))
  has_question =
    next_question(trucks, call) is not none or question_to_revisit(trucks, call) is not none
  expect has_question == trucks.any(truck => judge(truck, call) == :might_work)
}
