import ./helpers { knowing, named, on_the_street }
import ./truck { Gear }

test "a van is blamed for the trouble that it can't fix, and not for its seats" {
  call = knowing([:trouble(:breakdown), :riders(:four), :vehicle(:suv)])
  expect objections(named("Sparky"), call) == [:trouble(:breakdown)]
}

test "a flatbed is blamed for each limit that's broken, and not for the trouble" {
  call = knowing([:trouble(:breakdown), :riders(:four), :ceiling(:seven_feet), :drive(:all_wheel)])
  expect objections(named("Pancake"), call) == [:ceiling(:seven_feet), :riders(:four)]
}

test "a truck that both fixes and tows needs an answer against each" {
  hook = named("Captain Hook")
  expect objections(hook, knowing([:drive(:all_wheel)])).is_empty()
  expect objections(hook, knowing([:drive(:all_wheel), :trouble(:fuel)]))
    == [:trouble(:fuel), :drive(:all_wheel)]
  expect objections(hook, knowing([:drive(:all_wheel), :ground(:mud)])) == [:ground(:mud)]
}

test "a tire that can't be changed is blamed on the vehicle, and on the flat if that's needed" {
  call = knowing([:trouble(:flat), :vehicle(:motorhome)])
  expect objections(named("Jimmy"), call) == [:trouble(:flat), :vehicle(:motorhome)]
  expect objections(named("Donut"), call) == [:vehicle(:motorhome)]
  expect objections(named("Donut"), call.without(:trouble)) == [:vehicle(:motorhome)]
  expect objections(named("Jimmy"), call.without(:trouble)).is_empty()
}

test "a van is blamed for the vehicle only if it has a jack, and there may be a flat" {
  expect objections(named("Sparky"), knowing([:trouble(:flat), :vehicle(:motorhome)]))
    == [:trouble(:flat)]
  expect objections(named("Donut"), knowing([:trouble(:battery), :vehicle(:motorhome)]))
    == [:trouble(:battery)]
  expect objections(named("Jimmy"), knowing([:trouble(:no_spare), :vehicle(:motorcycle)]))
    == [:trouble(:no_spare), :vehicle(:motorcycle)]
}

test "for a flat, a wrecker with a jack waits on the vehicle, and on nothing about a tow" {
  call = knowing(on_the_street + [Fact.trouble(:flat)])
  expect doubts(named("Captain Hook"), call) == [:vehicle]

  // This one could carry a motorcycle.
  waffle_with_jack = Truck { ..named("Waffle"), gear: named("Waffle").gear + [Gear.jack] }
  expect doubts(waffle_with_jack, call) == [:vehicle, :riders]
}

test "a maybe waits only on the questions that could still change it" {
  expect doubts(named("Zip"), Call()) == [:trouble, :ground]
  expect doubts(named("Captain Hook"), knowing([:trouble(:battery)])) == [:ceiling, :ground]
  expect doubts(named("Captain Hook"), knowing([:riders(:four)]))
    == [:trouble, :vehicle, :ceiling, :ground]
}

test "an unknown is named even if it only matters together with another" {
  call = knowing([:ceiling(:open_sky), :ground(:pavement), :vehicle(:car), :riders(:one)])
  expect doubts(named("Captain Hook"), call) == [:trouble, :wheels, :drive]
}
