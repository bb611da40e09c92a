import test_tabs { css, open_tab, role, wait }
import ../rules/fleet

with test_tabs

test "an opened truck shows its gear, its limits and what to say" {
  tab = open_tab("/?call=eight_feet.car.unsure-wheels")
  tab.click("Pancake")
  expect tab.texts(css(".details > header .pill")) == ["Ruled out"]
  expect tab.texts(css(".gear b")) == ["Tilting deck", "Bike cradle", "Knobby tires"]
  expect tab.texts(css(".limits .is-ruled_out p"))
    == ["Stands 8 ft 6 in tall.", "Makes no repairs."]
  expect tab.texts(css(".limits .is-might_work p"))
    == ["Needs pavement, gravel or dirt.", "Needs wheels that roll.", "Seats 2 riders."]
  expect tab.texts(css(".limits .pill")) == ["8 ft garage", "Car", "Not sure"]

  tab.click("Copy")
  expect tab.copied()
    == "I can't send Pancake, our orange flatbed, because it's too tall for your ceiling."
}

test "a van's limits say nothing of seats or wheels" {
  tab = open_tab("/?truck=1")
  expect tab.texts(css(".limits p")) == [
    "Stands 5 ft 6 in tall.",
    "Needs pavement.",
    "Fixes only a dead battery or a lockout.",
    "Doesn't tow.",
  ]
}

test "a van's limits say which vehicles it changes tires on, and whether this is one" {
  (call, verdict) = each(
    ("flat.suv", "will_work"),
    ("flat", "might_work"),
    ("flat.motorhome", "ruled_out"),
    ("fuel.motorhome", "will_work"),
  )
  tab = open_tab("/?call={call}&truck=3")
  expect tab.texts(css(".limits .is-{verdict} p")).has(
    "Fixes only a lockout, an empty tank or a flat with a spare. Changes tires only on a car or an SUV."
  )
}

test "Close, Escape and Back each close a truck, and keep the answers" {
  tab = open_tab("/")
  tab.click("Pavement")
  for way in 0..3 {
    wait(1s)
    tab.click("Zip")
    expect tab.is_visible(role(:dialog))
    match way {
      0 => tab.click("Close")
      1 => tab.press("escape")
      else => tab.back()
    }

    expect not tab.is_visible(role(:dialog)) and tab.is_checked("Pavement")
  }

  tab.back()
  expect not tab.is_visible(role(:dialog)) and not tab.is_checked("Pavement")
}

test "an opened truck's picture has all seven answers, and closing it keeps them" {
  address = "/?call=fuel.car.seven_feet.gravel.stuck.all_wheel.riders-3"
  tab = open_tab("{address}&truck=2")
  expect tab.count(css(".details .scene .unknown")) == 0
  expect tab.count(css(".details .bubble")) == 1 and tab.count(css(".details .rider")) == 3
  expect tab.count(css(".details .driven .warning-red")) == 2
  tab.click("Close")
  expect tab.address() == address and tab.count(css(".scene .unknown")) == 0
}

test "a link to a truck that doesn't exist shows the catalog" {
  tab = open_tab("/?truck=99")
  expect not tab.is_visible(role(:dialog)) and tab.count(css(".truck")) == 14
}

test "every truck is drawn at its real height beside the ceiling" {
  set_time_limit(120s)
  tab = open_tab("/")
  for truck in fleet.trucks {
    tab.visit("/?call=seven_feet&truck={truck.number}")
    road = tab.bounding_box(css(".details .surface rect")).y
    ceiling = road - tab.bounding_box(css(".details .clearance")).y
    drawn = road - tab.bounding_box(css(".details .side-view")).y
    expect (drawn / ceiling * 84.0 - F64(truck.inches_tall)).abs() < 0.5
    expect (tab.count(css(".details .too-low")) == 1) == (truck.inches_tall >= 84)
  }
}
