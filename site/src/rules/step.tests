import ./fleet
import ./helpers { named }
import ./link

fn step_for(call: Str) -> Step { next_step(fleet.trucks, fleet.trucks, link.read(call)) }

fn step_without(busy: [Text], call: Str) -> Step {
  next_step(fleet.trucks, fleet.trucks.filter(truck => not busy.has(truck.name)), link.read(call))
}

test "a new question comes first, then a certain truck, and only then a “not sure”" {
  towing = "breakdown.car.pavement.riders-1.unsure-wheels"
  expect step_for("{towing}.open_sky") == :ask(:drive)
  expect step_for("{towing}.open_sky.unsure-drive") == :send(named("Dolly"))
  expect step_for("{towing}.six_feet.unsure-drive") == :revisit(:drive)
  expect step_for("{towing}.six_feet.rear") == :dead_end
}

test "a new question is asked even if only busy trucks wait on it" {
  busy = fleet.trucks.map(truck => truck.name)
  expect step_without(busy, "battery.open_sky.pavement") == :ask(:vehicle)
}

test "a free truck that will work comes first, then one that might, and then a busy one" {
  garage = "breakdown.car.eight_feet.pavement.rolling.riders-2"
  expect step_without(["Captain Hook"], "{garage}.front") == :send(named("Mother Goose"))
  expect step_without(["Mother Goose"], "{garage}.unsure-drive") == :revisit(:drive)
  expect step_without(["Mother Goose", "Captain Hook"], "{garage}.unsure-drive") == :all_busy
}

test "a “not sure” is revisited for the free trucks' sake, or else for the busy ones'" {
  call = "breakdown.car.unsure-ceiling.pavement.rolling.unsure-drive.riders-1"
  all_but_limbo = fleet.trucks.map(truck => truck.name).filter(name => name != "Limbo")
  expect step_for(call) == :revisit(:ceiling)
  expect step_without(all_but_limbo, call) == :revisit(:drive)
  expect step_without(all_but_limbo + ["Limbo"], call) == :revisit(:ceiling)
}

expect next_step([], [], Call()) == :dead_end
