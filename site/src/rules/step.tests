import ./fleet
import ./helpers { named }
import ./link

fn step_for(call: Str) -> Step { next_step(fleet.trucks, link.read(call)) }

test "a new question comes first, then a certain truck, and only then a “not sure”" {
  towing = "breakdown.car.pavement.riders-1.unsure-wheels"
  expect step_for("{towing}.open_sky") == :ask(:drive)
  expect step_for("{towing}.open_sky.unsure-drive") == :send(named("Dolly"))
  expect step_for("{towing}.six_feet.unsure-drive") == :revisit(:drive)
  expect step_for("{towing}.six_feet.rear") == :dead_end
}

expect next_step([], Call()) == :dead_end
