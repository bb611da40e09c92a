import ./fleet

fn verdict_on(name: Str, facts: [Fact]) -> Verdict {
  truck = fleet.trucks.first_where(truck => truck.name == name) else panic("no such truck")
  judge(truck, Call.of(facts.map(fact => call.Answer.known(fact))))
}

const on_the_street: List<Fact> = [:ceiling(:open_sky), :ground(:pavement)]

test "before any answer, every truck might work" {
  expect fleet.trucks.all(truck => judge(truck, Call()) == :might_work)
}

test "a flatbed doesn't fit a parking garage" {
  expect verdict_on("Pancake", [:ceiling(:eight_feet)]) == :ruled_out
  expect verdict_on("Pancake", [:ceiling(:ten_feet)]) == :might_work
}

test "a question needn't be asked if the truck copes with every answer" {
  tow = on_the_street + [Fact.vehicle(:car), Fact.riders(:two)]
  expect verdict_on("Waffle", tow) == :will_work
  expect verdict_on("Pancake", tow) == :might_work
}

test "a family of four only matters if the car has to be towed" {
  family = on_the_street + [Fact.riders(:four)]
  expect verdict_on("Captain Hook", family) == :might_work
  expect verdict_on("Captain Hook", family + [Fact.trouble(:battery)]) == :will_work
  expect verdict_on("Captain Hook", family + [Fact.trouble(:breakdown)]) == :ruled_out
}
