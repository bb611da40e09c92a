import test_tabs { BrowserTab, css, open_tab, wait }
import ../testing/pressing { pick, press_slowly, send }
import ../testing/reading { certain, group_sizes }
import ../testing/samples { motorhome, motorhome_without_riders }

with test_tabs

test "the most useful question is asked, and highlighted among the facets" {
  tab = open_tab("/")
  expect tab.texts(css(".prompt h2")) == ["“What is it parked on?”"]
  expect tab.texts(css(".suggested legend")) == ["What is it parked on?"]
  expect tab.texts(css(".payoff")) == ["Settles 0 to 12 of 14 maybes, or 6.7 on average."]
  expect tab.texts(css("#reply-counts-1 b")) == ["0", "6", "8"]

  tab.click("Answer: Gravel or dirt")
  expect group_sizes(tab) == ["0", "6", "8"] and tab.is_checked("Gravel or dirt")
  expect tab.texts(css(".suggested legend")) == ["How low is the ceiling?"]
  expect tab.texts(css(".payoff")) == ["Settles 0 to 6 of 6 maybes, or 2.3 on average."]
}

test "a double click answers only one question" {
  tab = open_tab("/")
  tab.double_click("Answer: Pavement")
  expect tab.count(css(".choice input:checked")) == 1
}

test "a caller who's sure of nothing is asked each question once, and then helped to check" {
  tab = open_tab("/")
  for _ in 0..7 { tab.press_in("Answer: Not sure", "enter") }
  expect group_sizes(tab) == ["0", "14", "0"] and tab.count(css(".suggested")) == 0
  expect tab.is_visible("They weren't sure. Help them check")
  expect tab.texts(css(".prompt h2")) == ["“What is it parked on?”"]
}

test "the asking stops when no maybes are left" {
  tab = open_tab("/")
  pick(tab, ["Motorhome", "Mud, sand or snow", "Open sky", "Locked out"])
  expect tab.texts(css(".prompt h2")) == ["1 truck will work."]
  tab.click("Breakdown or crash")
  expect tab.texts(css(".prompt h2")) == ["No truck can do this one."]
}

test "a motorhome under a tall canopy gets Duchess, and one under a low canopy is passed on" {
  tab = open_tab("/?call=breakdown.motorhome.pavement.rolling.riders-2")
  expect tab.texts(css("#facet-ceiling .choice > span:first-of-type"))[..3]
    == ["Open sky", "12 ft canopy", "10 ft canopy"]
  tab.click("12 ft canopy")
  tab.reload()
  expect tab.address() == "/?call=breakdown.motorhome.twelve_feet.pavement.rolling.riders-2"
  expect group_sizes(tab) == ["1", "0", "13"] and tab.has_text(css(".prompt q"), "sending Duchess")

  tab.click("10 ft canopy")
  expect group_sizes(tab) == ["0", "0", "14"] and tab.has_text(css(".prompt"), "another company")
}

test "once a truck is certain, a caller who isn't sure is left in peace" {
  tab = open_tab("/?call=breakdown.car.open_sky.pavement.riders-2.unsure-wheels.unsure-drive")
  expect group_sizes(tab) == ["3", "3", "8"]
    and tab.texts(css(".prompt h2")) == ["3 trucks will work."]
  expect tab.has_text(css(".prompt q"), "I'm sending Mother Goose")
}

test "a taxi gets a large party out of a dead end" {
  tab = open_tab("/?call=breakdown.suv.seven_feet.pavement.riders-5")
  expect tab.texts(css(".replies b")) == ["1", "0", "13"]
  tab.click("Call a taxi for the riders")
  expect group_sizes(tab) == ["1", "0", "13"] and tab.is_checked("5 or more riders")
  expect tab.texts(css(".prompt .arranged b")) == ["Riders go by taxi"]

  tab.press_in("Call off the taxi", "enter")
  expect tab.address() == "/?call=breakdown.suv.seven_feet.pavement.riders-5"
  expect group_sizes(tab) == ["0", "0", "14"] and tab.count(css(".arranged")) == 0
}

test "arranging a workaround, or calling it off, keeps all seven answers" {
  address = "/?call=breakdown.suv.seven_feet.pavement.rolling.rear.riders-4"
  tab = open_tab(address)
  tab.press_in("Push it into the open", "enter")
  expect tab.address() == "{address}.push" and tab.count(css(".roof")) == 0
  tab.press_in("Call off the push", "enter")
  expect tab.address() == address and tab.count(css(".roof")) == 1
}

test "a call that's handed over after a taxi still says how many people are waiting" {
  tab = open_tab("/?call=breakdown.suv.seven_feet.pavement.riders-4")
  tab.click("Call a taxi for the riders")
  colleague = open_tab(tab.address(), browser: "colleague")
  expect certain(colleague) == ["Dolly"]
  expect colleague.texts(css("#facet-riders :checked + span")) == ["4 riders"]
}

test "no truck is certain by a push until the wheels are known to roll" {
  tab = open_tab("/?call=breakdown.suv.six_feet.pavement.riders-1.unsure-wheels")
  expect not tab.is_visible("Push it into the open")
  expect tab.texts(css(".prompt q")) == ["Do the wheels roll?"]
  expect tab.texts(css(".replies .is-will_work b")) == ["0", "0", "0"]

  tab.press_in("Answer: Wheels won't roll", "enter")
  expect tab.count(css(".prompt button")) == 0 and tab.has_text(css(".prompt"), "another company")

  tab.back()
  tab.press_in("Answer: Wheels roll", "enter")
  expect certain(tab).is_empty() and tab.texts(css(".replies b")) == ["5", "1", "8"]
  tab.press_in("Push it into the open", "enter")
  expect certain(tab) == ["Pancake", "Dolly", "Waffle", "Mudlark", "Duchess"]
  expect group_sizes(tab) == ["5", "1", "8"] and tab.is_checked("6 ft basement")
}

test "no truck stays certain by a push once the caller doubts that the wheels roll" {
  tab = open_tab("/?call=breakdown.suv.six_feet.pavement.rolling.riders-1")
  tab.press_in("Push it into the open", "enter")
  expect certain(tab).size == 5
  tab.click(each("Rolling: Not sure", "Wheels won't roll", "Clear rolling"))
  expect certain(tab) == [] and tab.count(css(".arranged")) == 0
}

test "a family that needs both a taxi and a push isn't turned away" {
  tab = open_tab("/?call=breakdown.suv.six_feet.pavement.rolling.riders-5")
  expect not tab.has_text(css(".prompt"), "another company")
  expect tab.texts(css(".ways b")) == ["5", "1", "8"]
  tab.click(css(".ways button"))
  expect group_sizes(tab) == ["5", "1", "8"]
  expect tab.texts(css(".prompt .arranged b")) == ["Riders go by taxi", "Pushed into the open"]
}

test "a caller is told of the taxi, and of the push if their truck needs it" {
  pancake = "I'm sending Pancake, our orange flatbed, which will be there in about 23 minutes to carry it to a shop. Please have it pushed into the open before then. A taxi will come for the riders."
  dolly = "I'm sending Dolly, our lilac wrecker, which will be there in about 26 minutes to tow it to a shop. A taxi will come for the riders."

  tab = open_tab("/?call=breakdown.suv.six_feet.pavement.rolling.all_wheel.riders-5")
  tab.click("Call a taxi, and push it into the open")
  expect group_sizes(tab) == ["5", "0", "9"] and tab.texts(css(".prompt q")) == [pancake]
  wait(1s)
  tab.click("Copy")
  expect tab.copied() == pancake

  tab.click("7 ft garage")
  expect tab.texts(css(".prompt q")) == [pancake]
  tab.click("Dolly")
  expect tab.texts(css(".details q")) == [dolly]
  wait(1s)
  tab.click(css(".details .script button"))
  expect tab.copied() == dolly
}

test "nobody is turned away before they've been asked whether a push is possible" {
  known = each("suv.gravel", "gravel.rolling", "suv.rolling")
  tab = open_tab("/?call=breakdown.six_feet.riders-1.{known}")
  expect not tab.has_text(css(".prompt"), "another company")
  tab.click("Answer: Not sure")
  expect tab.has_text(css(".prompt"), "another company")
}

test "the keyboard keeps its place from one question to the next" {
  tab = open_tab("/")
  tab.press_in("Answer: Pavement", "enter")
  tab.press("tab")
  expect tab.is_focused("Answer: Open sky")
}

test "when the one truck that will work is out, a taxi lets a free one go" {
  call = "breakdown.suv.open_sky.pavement.rolling.all_wheel.riders-4"
  tab = open_tab("/?call={call}")
  press_slowly(tab, ["Send Waffle"])
  tab.back()
  expect group_sizes(tab) == ["1", "0", "13"] and tab.count(css(".scene .side-view")) == 0
  expect tab.texts(css(".overview p")) == ["Every truck that will work is busy."]
  expect tab.texts(css(".ways b")) == ["5", "0", "9"] and tab.is_visible("Put on hold")

  tab.click("Call a taxi for the riders")
  expect not tab.is_visible("Put on hold")
  expect tab.texts(css(".prompt q")) == [
    "I'm sending Pancake, our orange flatbed, which will be there in about 23 minutes to carry it to a shop. A taxi will come for the riders.",
  ]
}

test "when the one truck that will work is out, a “not sure” is revisited for a free one" {
  set_time_limit(120s)
  call = "breakdown.car.eight_feet.pavement.rolling.unsure-drive.riders-2"
  tab = open_tab("/")
  send(tab, "Mother Goose", call)
  tab.visit("/?call={call}")
  expect group_sizes(tab) == ["1", "1", "12"]
  expect tab.texts(css(".prompt h2")) == ["“Which wheels are driven?”"]
  expect tab.is_visible("Put on hold")

  tab.click("Front-wheel drive")
  expect tab.texts(css(".overview b")) == ["Send Captain Hook."]
  expect tab.texts(css(".prompt h2")) == ["2 trucks will work."]
    and not tab.is_visible("Put on hold")
  tab.click("All-wheel drive")
  expect tab.is_visible("Put on hold")
  expect tab.is_visible("Call a taxi for the riders") and tab.is_visible("Push it into the open")
}

test "a caller whom a busy truck can help is never passed on" {
  set_time_limit(120s)
  call = "breakdown.car.eight_feet.pavement.unsure-wheels.all_wheel.riders-4"
  tab = open_tab("/")
  send(tab, "Mother Goose", call)
  send(tab, "Dolly", "breakdown.car.open_sky.pavement.riders-1")
  tab.visit("/?call={call}")
  expect tab.has_text(css(".prompt"), "Do the wheels roll?") and tab.count(css(".ways")) == 0
  expect not tab.has_text(css(".prompt"), "another company")

  tab.click("Answer: Wheels won't roll")
  expect tab.texts(css(".prompt h2")) == ["No free truck can do this one."]
  expect tab.count(css(".replies")) == 0 and not tab.has_text(css(".prompt"), "another company")
}

test "at a dead end, a caller who can't say whether it rolls is passed on only if no taxi helps" {
  tab = open_tab("/?call=breakdown.car.six_feet.pavement.unsure-wheels.rear.riders-5")
  expect tab.is_visible("If they can't find out, pass the call to another company.")
  tab.click("Front-wheel drive")
  expect tab.is_visible("Call a taxi for the riders")
  expect not tab.has_text(css(".prompt"), "another company")
}

const unsure_drive = "breakdown.car.six_feet.pavement.rolling.unsure-drive"

// Each taxi or push that's offered, with its counts.
fn offers(tab: BrowserTab) -> List<Text> {
  List.filled_by(tab.count(css(".ways button")), i => {
    button = ".ways button:nth-child({i + 1})"
    "{tab.name_of(css(button))}: {tab.texts(css("{button} b")).join(" ")}"
  })
}

test "a caller who can't find out the driven wheels is offered a push, but not in practice" {
  set_time_limit(120s)
  tab = open_tab("/?call={unsure_drive}.riders-1")
  expect group_sizes(tab) == ["0", "1", "13"]
  expect tab.texts(css(".prompt h2")) == ["“Which wheels are driven?”"]
  expect offers(tab) == ["Push it into the open: 6 2 6"]

  press_slowly(tab, ["Push it into the open"])
  expect group_sizes(tab) == ["6", "2", "6"] and tab.texts(css(".overview b")) == ["Send Pancake."]
  expect tab.texts(css(".prompt q"))[0]
    .ends_with("Please have it pushed into the open before then.")
  press_slowly(tab, ["Call off the push"])
  expect offers(tab) == ["Push it into the open: 6 2 6"]

  tab.visit("/?practice=1&call={unsure_drive}.riders-1")
  expect tab.texts(css(".prompt h2")) == ["“Which wheels are driven?”"] and offers(tab).is_empty()
}

test "beside a revisited question, a taxi and a push come together only if it takes both" {
  set_time_limit(120s)
  tab = open_tab("/?call={unsure_drive}.unsure-riders")
  expect offers(tab) == ["Call a taxi, and push it into the open: 6 2 6"]

  tab.visit("/?call=breakdown.car.unsure-ceiling.pavement.rolling.front.riders-3")
  expect tab.texts(css(".prompt h2")) == ["“How low is the ceiling?”"]
  expect offers(tab) == ["Call a taxi for the riders: 1 7 6", "Push it into the open: 3 0 11"]
}

test "a revisited question has no offer for a busy truck, or of a push that may not be possible" {
  set_time_limit(120s)
  tab = open_tab("/?call={motorhome_without_riders}.unsure-riders")
  expect offers(tab) == ["Call a taxi for the riders: 1 0 13"]
  send(tab, "Duchess", motorhome)
  tab.visit("/?call={motorhome_without_riders}.unsure-riders")
  expect tab.is_visible("They weren't sure. Help them check") and offers(tab).is_empty()

  tab.visit("/?call=breakdown.car.six_feet.pavement.unsure-wheels.front.riders-1")
  expect tab.texts(css(".prompt :is(h2, q)")) == ["“Do the wheels roll?”"]
  expect offers(tab).is_empty() and tab.count(css(".replies")) == 1
}

test "a caller who isn't sure, and whose one certain truck is out, gets a taxi, a push or a hold" {
  set_time_limit(120s)
  call = "breakdown.car.eight_feet.pavement.rolling.unsure-drive.riders-2"
  tab = open_tab("/")
  send(tab, "Mother Goose", call)
  tab.visit("/?call={call}")
  expect group_sizes(tab) == ["1", "1", "12"] and tab.is_visible("Put on hold")
  expect tab.texts(css(".prompt h2")) == ["“Which wheels are driven?”"]
  expect offers(tab) == ["Call a taxi for the riders: 2 2 10", "Push it into the open: 5 1 8"]

  press_slowly(tab, ["Call a taxi for the riders"])
  expect tab.texts(css(".overview b")) == ["Send Dolly."] and not tab.is_visible("Put on hold")
}

test "a taxi out of a dead end leads to a revisited question, and a push settles it" {
  set_time_limit(120s)
  tab = open_tab("/?call={unsure_drive}.riders-2")
  expect tab.is_visible("A dead end")
  expect offers(tab) == ["Call a taxi for the riders: 0 1 13", "Push it into the open: 5 1 8"]

  press_slowly(tab, ["Call a taxi for the riders"])
  expect tab.texts(css(".prompt h2")) == ["“Which wheels are driven?”"]
  expect offers(tab) == ["Push it into the open: 6 2 6"]

  press_slowly(tab, ["Push it into the open"])
  sentence = tab.texts(css(".prompt q"))[0]
  expect sentence.starts_with("I'm sending Pancake")
  expect sentence.ends_with(
    "Please have it pushed into the open before then. A taxi will come for the riders."
  )
}
