import test_tabs { css, open_tab, wait }
import ./testing/pressing { pick, press_slowly }
import ./testing/reading { certain, excluded, group_sizes, jobs, maybes, reasons_on }

with test_tabs

test "a new call draws the whole fleet, all as maybes" {
  tab = open_tab("/")
  expect tab.count(css(".truck .side-view")) == 14
  expect group_sizes(tab) == ["0", "14", "0"]
  expect tab.is_disabled("New call")
}

test "each group's caption fits, whether it's empty or not" {
  tab = open_tab("/")
  expect tab.texts(css(".group > header p")) == [
    "No truck is certain.",
    "Something that we don't know could rule these out.",
    "Every truck is still in the running.",
  ]
  tab.visit("/?call=lockout.motorhome.open_sky.mud")
  expect tab.texts(css(".group > header p")) == [
    "Whatever the other answers turn out to be.",
    "No maybes are left.",
    "Each says which answer did it.",
  ]
}

test "a family in a parking garage leaves one truck, and the rest say why not" {
  tab = open_tab("/")
  pick(tab, ["Breakdown or crash", "8 ft garage", "Pavement", "4 riders"])
  expect certain(tab).is_empty() and maybes(tab) == ["Mother Goose"]
  expect reasons_on(tab, 10) == ["Depends on vehicle."]
  expect reasons_on(tab, 12) == ["8 ft garage: Stands 8 ft 6 in tall.", "4 riders: Seats 2 riders."]
  expect reasons_on(tab, 1) == ["Breakdown or crash: Fixes only a dead battery or a lockout."]

  tab.click("Car")
  expect certain(tab) == ["Mother Goose"] and group_sizes(tab) == ["1", "0", "13"]
  expect reasons_on(tab, 10) == ["Tows it to a shop."]
}

test "the example in README.md runs as shown" {
  set_time_limit(120s)
  tab = open_tab("/")
  for (question, answer, sizes) in [
    ("What is it parked on?", "Pavement", "0 14 0"),
    ("How low is the ceiling?", "8 ft garage", "0 9 5"),
    ("What's wrong with it?", "Breakdown or crash", "0 5 9"),
    ("What are you driving?", "Car", "0 4 10"),
    ("If we tow, who needs a lift?", "4 riders", "1 0 13"),
  ] {
    expect tab.texts(css(".prompt h2")) == ["“{question}”"]
    press_slowly(tab, ["Answer: {answer}"])
    expect group_sizes(tab).join(" ") == sizes
  }

  expect tab.texts(css(".prompt q")) == [
    "I'm sending Mother Goose, our blue wrecker, which will be there in about 31 minutes to tow it to a shop, with seats for the four of you.",
  ]
  press_slowly(tab, ["Send Mother Goose"])
  expect jobs(tab) == ["Mother Goose"] and tab.address() == "/?call="
  press_slowly(tab, ["Mother Goose is back"])
  expect jobs(tab).is_empty()
}

test "a motorhome with a flat is towed, and not put on a microvan's jack" {
  tab = open_tab("/?call=flat.motorhome.open_sky.pavement")
  expect group_sizes(tab) == ["0", "1", "13"] and maybes(tab) == ["Duchess"]
  expect tab.texts(css("#truck-3 .reasons b")) == ["Flat, has a spare:", "Motorhome:"]
  expect reasons_on(tab, 3).has("Motorhome: Can't change a motorhome's tire.")

  pick(tab, ["Wheels roll", "2 riders"])
  expect group_sizes(tab) == ["1", "0", "13"]
  expect tab.texts(css(".overview p")) == ["Send Duchess. Tows it to a shop, and is 47 min away."]
}

test "a motorcycle with a flat is carried, and not given a new tire" {
  tab = open_tab("/?call=no_spare.motorcycle.open_sky.pavement.rolling.rear.riders-1")
  expect certain(tab) == ["Sidekick", "Pancake", "Waffle"] and excluded(tab).size == 11
  expect reasons_on(tab, 4) == ["Motorcycle: Can't change a motorcycle's tire."]
}

test "nobody is promised a tire change until the vehicle is known" {
  tab = open_tab("/?call=flat.open_sky.pavement")
  expect group_sizes(tab) == ["0", "12", "2"] and reasons_on(tab, 3) == ["Depends on vehicle."]
  expect tab.texts(css(".prompt h2")) == ["“What are you driving?”"]

  tab.click("Car")
  expect group_sizes(tab) == ["4", "7", "3"]
  expect tab.texts(css(".overview b")) == ["Send Jimmy."]
  tab.click("Open Jimmy")
  expect tab.has_text(css(".details q"), "to put on your spare.")
}

test "a motorhome still gets a jump start" {
  tab = open_tab("/?call=battery.motorhome.open_sky.pavement")
  expect group_sizes(tab) == ["4", "1", "9"] and tab.texts(css(".overview b")) == ["Send Zip."]
}

test "a certain truck becomes a maybe again on “not sure”, or when the answer is cleared" {
  tab = open_tab("/")
  pick(tab, ["Dead battery", "Pavement"])
  expect certain(tab) == ["Zip"]
  tab.click("Ground: Not sure")
  expect certain(tab).is_empty() and reasons_on(tab, 1) == ["Depends on ground."]
  pick(tab, ["Pavement", "Clear trouble"])
  expect certain(tab).is_empty() and not tab.is_checked("Dead battery")
  tab.click("New call")
  expect group_sizes(tab) == ["0", "14", "0"] and not tab.is_checked("Pavement")
}

test "each choice gives exactly the cards that its counts promise, even if it's picked twice" {
  set_time_limit(120s)
  tab = open_tab("/")
  start: List<Text> = ["Out of gas", "Car", "8 ft garage", "Pavement", "Wheels roll", "1 rider"]
  pick(tab, start)
  for (name, size) in [
    ("trouble", 7), ("vehicle", 5), ("ceiling", 7), ("ground", 4), ("wheels", 3), ("drive", 4),
    ("riders", 7),
  ] {
    expect tab.count(css("#facet-{name} .choice")) == size
    for press in 0..size * 2 {
      id = "counts-{name}-{press / 2}"
      promised = tab.texts(css("#{id} b"))
      tab.click(css("[aria-describedby={id}]"))
      expect promised == [certain(tab), maybes(tab), excluded(tab)].map(names => "{names.size}")
      expect promised == group_sizes(tab)
    }

    pick(tab, start)
  }
}

test "the counts take all seven answers into account" {
  // Forgetting any one of these answers would change some truck's verdict.
  tab = open_tab("/?call=fuel.car.eight_feet.pavement.rolling.rear.riders-1")
  expect group_sizes(tab) == ["7", "0", "7"]
  for name in ["trouble", "vehicle", "ceiling", "ground", "wheels", "drive", "riders"] {
    expect tab.texts(css("#facet-{name} :checked ~ .counts b")) == ["7", "0", "7"]
  }

  expect reasons_on(tab, 7) == ["Rear-wheel drive: Tows only front-wheel drive."]
}

test "changing or clearing one answer keeps the other six" {
  tab = open_tab("/?call=fuel.car.eight_feet.pavement.rolling.rear.riders-1")
  pick(tab, ["Dead battery", "2 riders"])
  expect tab.address() == "/?call=battery.car.eight_feet.pavement.rolling.rear.riders-2"
  tab.click("Clear trouble")
  expect tab.address() == "/?call=car.eight_feet.pavement.rolling.rear.riders-2"
  tab.back()
  tab.click("Clear riders")
  expect tab.address() == "/?call=battery.car.eight_feet.pavement.rolling.rear"
}

test "any one answer counts as a call that has begun" {
  tab = open_tab("/")
  tab.resize(360, 740)
  for word in ["fuel", "car", "eight_feet", "pavement", "rolling", "rear", "riders-1"] {
    tab.visit("/?call={word}")
    expect tab.is_enabled("New call") and tab.is_visible("All questions (1 of 7 answered)")
  }
}

test "a new call doesn't inherit a taxi, even if that's all that's left of the last one" {
  tab = open_tab("/?call=riders-4.taxi")
  pick(tab, ["Clear riders", "New call"])
  expect tab.address() == "/?call=" and tab.is_disabled("New call")
}

test "Back undoes an answer or a new call, and a reload loses nothing" {
  tab = open_tab("/")
  pick(tab, ["6 ft basement", "Rolling: Not sure", "Motorcycle"])
  expect maybes(tab) == ["Zip", "Jimmy", "Sidekick"]
  tab.back()
  tab.reload()
  expect maybes(tab) == ["Zip", "Jimmy", "Sidekick", "Limbo"]
  tab.click("New call")
  tab.back()
  expect tab.is_checked("Rolling: Not sure") and not tab.is_checked("Motorcycle")
  expect maybes(open_tab(tab.address(), browser: "colleague")) == maybes(tab)
}

test "on a phone, the page fits and the questions are in a sheet" {
  tab = open_tab("/")
  tab.resize(360, 740)
  expect not tab.overflows_horizontally(css("html")) and not tab.is_visible(css(".facets"))
  tab.click("All questions (0 of 7 answered)")
  wait(1s)
  pick(tab, ["Motorcycle", "6 ft basement", "Show the trucks"])
  expect maybes(tab) == ["Zip", "Jimmy", "Sidekick"]
  expect tab.is_visible("All questions (2 of 7 answered)")
  wait(1s)
  tab.click("Sidekick")
  expect not tab.overflows_horizontally(css(".details"))
}

test "random presses never break the page, or lose a truck" {
  set_time_limit(120s)
  tab = open_tab(each("/", "/?practice=1"))
  tab.run_random_steps(40)
  expect tab.count(css(".truck")) == 14
}
