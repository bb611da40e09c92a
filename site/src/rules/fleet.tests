import ./questions { Ceiling, Fact }

fn accepting(fact: Fact) -> List<Text> {
  trucks.filter(truck => truck.accepts(fact)).map(truck => truck.name)
}

test "each truck has a number, a name and a color of its own" {
  expect Set.of(trucks.map(truck => truck.number)).size == 14
  expect Set.of(trucks.map(truck => truck.name)).size == 14
  expect Set.of(trucks.map(truck => truck.paint)).size == 14
}

test "the hardest facts leave only the specialists" {
  expect accepting(:trouble(:no_spare)) == ["Donut"]
  expect accepting(:vehicle(:motorcycle)) == ["Sidekick", "Pancake", "Waffle"]
  expect accepting(:vehicle(:motorhome)) == ["Duchess"]
  expect accepting(:ceiling(:six_feet)) == ["Zip", "Jimmy", "Sidekick", "Limbo"]
  expect accepting(:ground(:mud)) == ["Billy Goat", "Mudlark"]
  expect accepting(:wheels(:stuck)) == ["Sidekick", "Dolly", "Mother Goose", "Mudlark", "Waffle"]
  expect accepting(:riders(:four)) == ["Mother Goose", "Waffle"]
  expect accepting(:riders(:crowd)).is_empty()
}

test "an SUV is too heavy for two of the trucks that take a car" {
  suv_towers = accepting(:vehicle(:suv))
  expect suv_towers == ["Dolly", "Captain Hook", "Mudlark", "Pancake", "Waffle", "Duchess"]
  expect accepting(:vehicle(:car)).filter(name => not suv_towers.has(name))
    == ["Limbo", "Mother Goose"]
}

test "a truck that's exactly as tall as the ceiling doesn't fit" {
  expect not Truck { ..trucks[0], inches_tall: 84 }.accepts(:ceiling(:seven_feet))
  expect Truck { ..trucks[0], inches_tall: 83 }.accepts(:ceiling(:seven_feet))
}

// Any higher roof has to be entered as the highest choice, so that one mustn't stop any truck.
test "no truck is ruled out by a roof that's higher than every choice" {
  roofs = Ceiling.all.filter(ceiling => ceiling.inches is not none)
  highest = roofs.max_by(ceiling => ceiling.inches else 0) else panic("no roofs")
  expect trucks.filter(truck => not truck.accepts(:ceiling(highest))).map(truck => truck.name) == []
}
