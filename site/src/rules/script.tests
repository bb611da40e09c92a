import ./helpers { named }
import ./link

fn said_of(name: Str, call: Str) -> Text { sentence(named(name), link.read(call)) }

test "a certain truck is promised, for the job that it will really do" {
  expect said_of("Zip", "battery.pavement")
    == "I'm sending Zip, our coral scooter, which will be there in about 9 minutes to give you a jump start."
  expect said_of("Waffle", "car.open_sky.pavement.riders-3")
    .ends_with("to carry it to a shop, with seats for the three of you.")
  expect said_of("Dolly", "car.open_sky.pavement.riders-0").ends_with("to tow it to a shop.")
  expect said_of("Sidekick", "motorcycle.pavement.riders-1")
    .ends_with("to fix it or else carry it to a shop, with a seat for you in the cab.")
}

test "a push is asked for only if the truck needs it, and a taxi is always mentioned" {
  garage = "breakdown.suv.seven_feet.pavement.rolling.riders-1"
  expect said_of("Pancake", "{garage}.push")
    .ends_with("for you in the cab. Please have it pushed into the open before then.")
  expect said_of("Dolly", "{garage}.push").ends_with("for you in the cab.")
  expect said_of("Zip", "battery.pavement.taxi")
    .ends_with("a jump start. A taxi will come for the riders.")

  // Without the push, Dolly would be a maybe.
  expect said_of("Dolly", "breakdown.suv.unsure-ceiling.pavement.rolling.riders-0.push")
    .ends_with("to a shop. Please have it pushed into the open before then.")
}

test "a truck that isn't promised comes with no word of a push or a taxi" {
  arranged = "breakdown.suv.six_feet.pavement.rolling.riders-5.taxi.push"
  expect said_of("Captain Hook", arranged).ends_with("to know which wheels are driven.")
  expect said_of("Limbo", arranged).ends_with("because it isn't built to tow your vehicle.")
}

test "any other truck isn't promised" {
  expect said_of("Zip", "")
    == "I may be able to send Zip, our coral scooter, but first I need to know what's wrong and what it's parked on."
  expect said_of("Pancake", "six_feet.riders-4")
    == "I can't send Pancake, our orange flatbed, because it's too tall for your ceiling and its cab can't seat everyone."
}

test "a truck that can't change the tire says so" {
  expect said_of("Jimmy", "flat.motorhome")
    == "I can't send Jimmy, our aqua van, because it can't change a motorhome's tire."
  expect said_of("Donut", "motorcycle.mud")
    .ends_with("because it can't change a motorcycle's tire and it would get stuck on the way in.")
  expect said_of("Captain Hook", "flat.motorcycle").ends_with(
    "because it can't change a motorcycle's tire and it isn't built to tow your vehicle."
  )
  expect said_of("Jimmy", "flat.pavement").ends_with("first I need to know what you're driving.")
}

test "each unknown and each excuse is put in its own words" {
  expect said_of("Captain Hook", "").ends_with(
    "know what's wrong, what you're driving, how low the ceiling is, what it's parked on, whether the wheels roll, which wheels are driven and how many need a lift."
  )
  expect said_of("Captain Hook", "fuel.motorhome.six_feet.mud.stuck.all_wheel.riders-3").ends_with(
    "because it can't fix that at the roadside, it isn't built to tow your vehicle, it's too tall for your ceiling, it would get stuck on the way in, it needs wheels that roll, its tow would harm your transmission and its cab can't seat everyone."
  )
}

test "a busy truck isn't promised, and what's said of one that isn't certain doesn't change" {
  zip = named("Zip")
  expect offer(zip, [], link.read("battery.pavement.taxi"))
    == "Zip, our coral scooter, can do this, but is busy with another call."
  for call in ["battery", "mud"] {
    expect offer(zip, [], link.read(call)) == said_of("Zip", call)
  }
}
