import ./helpers { knowing, named }

test "a van is blamed for the trouble that it can't fix, and not for its seats" {
  call = knowing([:trouble(:breakdown), :riders(:four), :vehicle(:suv)])
  expect objections(named("Sparky"), call) == [:trouble(:breakdown)]
}

test "a flatbed is blamed for each limit that's broken, and not for the trouble" {
  call = knowing([:trouble(:breakdown), :riders(:four), :ceiling(:seven_feet), :drive(:all_wheel)])
  expect objections(named("Pancake"), call) == [:ceiling(:seven_feet), :riders(:four)]
}

test "a truck that both fixes and tows needs an answer against each" {
  hook = named("Captain Hook")
  expect objections(hook, knowing([:drive(:all_wheel)])).is_empty()
  expect objections(hook, knowing([:drive(:all_wheel), :trouble(:fuel)]))
    == [:trouble(:fuel), :drive(:all_wheel)]
  expect objections(hook, knowing([:drive(:all_wheel), :ground(:mud)])) == [:ground(:mud)]
}

test "a maybe waits only on the questions that could still change it" {
  expect doubts(named("Zip"), Call()) == [:trouble, :ground]
  expect doubts(named("Captain Hook"), knowing([:trouble(:battery)])) == [:ceiling, :ground]
  expect doubts(named("Captain Hook"), knowing([:riders(:four)])) == [:trouble, :ceiling, :ground]
}

test "an unknown is named even if it only matters together with another" {
  call = knowing([:ceiling(:open_sky), :ground(:pavement), :vehicle(:car), :riders(:one)])
  expect doubts(named("Captain Hook"), call) == [:trouble, :wheels, :drive]
}
