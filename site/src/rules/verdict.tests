import ./fleet
import ./helpers { knowing, named, on_the_street }

fn verdict_on(name: Str, facts: [Fact]) -> Verdict { judge(named(name), knowing(facts)) }

// The claim that an excluded truck always has an answer to blame rests on this.
test "before any answer, every truck might work" {
  expect fleet.trucks.all(truck => judge(truck, Call()) == :might_work)
}

test "a flatbed doesn't fit a parking garage" {
  expect verdict_on("Pancake", [:ceiling(:eight_feet)]) == :ruled_out
  expect verdict_on("Pancake", [:ceiling(:ten_feet)]) == :might_work
}

test "a question needn't be asked if the truck copes with every answer" {
  tow = on_the_street + [Fact.vehicle(:car), Fact.riders(:two)]
  expect verdict_on("Waffle", tow) == :will_work
  expect verdict_on("Pancake", tow) == :might_work
}

test "a family of four only matters if the car has to be towed" {
  family = on_the_street + [Fact.riders(:four)]
  expect verdict_on("Captain Hook", family) == :might_work
  expect verdict_on("Captain Hook", family + [Fact.trouble(:battery)]) == :will_work
  expect verdict_on("Captain Hook", family + [Fact.trouble(:breakdown)]) == :ruled_out
}
