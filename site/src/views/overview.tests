import test_tabs { css, open_tab }
import ../rules/questions { Ceiling }
import ../testing/pressing { pick }

with test_tabs

test "a truck drives into the picture only once it's certain" {
  tab = open_tab("/?call=breakdown.eight_feet.pavement.riders-4")
  expect tab.count(css(".scene .side-view")) == 0
  tab.click("Car")
  expect tab.texts(css(".scene .fleet-number")) == ["10"]
  expect tab.texts(css(".overview p"))
    == ["Send Mother Goose. Tows it to a shop, and is 31 min away."]
}

test "the picture shows what the caller said" {
  tab = open_tab("/")
  expect tab.count(css(".rider, .driven, .roof, .bubble, .axle .warning-red")) == 0
  pick(tab, [
    "3 riders", "7 ft garage", "Gravel or dirt", "Wheels won't roll", "All-wheel drive",
    "Out of gas",
  ])
  expect tab.count(css(".rider")) == 3 and tab.count(css(".ground-gravel, .bubble")) == 2
  expect tab.texts(css(".sign")) == ["Clearance 7 ft"]
  expect tab.count(css(".driven .warning-red")) == 2

  expect tab.count(css(".tarp")) == 1
  tab.click("Car")
  expect tab.count(css(".tarp")) == 0

  tab.click("Front-wheel drive")
  expect tab.attribute(css(".driven > g"), "transform") == "translate(118 -14)"
  tab.click("Rear-wheel drive")
  expect tab.attribute(css(".driven > g"), "transform") == "translate(32 -14)"
}

test "each roof is drawn as its label says, with its sign inside the picture" {
  ceiling = each(Ceiling.all[1..])
  tab = open_tab("/?call={ceiling.name}")
  expect tab.texts(css(".sign")) == ["Clearance {ceiling.label.cut_text(" ft ").0} ft"]
  expect tab.count(css(".canopy")) == Int(ceiling.label.ends_with("canopy"))
  expect tab.count(css(".wall")) == Int(not ceiling.label.ends_with("canopy"))
  expect tab.bounding_box(css(".sign")).y >= tab.bounding_box(css(".scene")).y
}
