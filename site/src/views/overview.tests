import test_tabs { css, open_tab }
import ../reading { pick }

with test_tabs

test "a truck drives into the picture only once it's certain" {
  tab = open_tab("/?call=breakdown.eight_feet.pavement.riders-4")
  expect tab.count(css(".scene .side-view")) == 0
  tab.click("Car")
  expect tab.texts(css(".scene .fleet-number")) == ["10"]
  expect tab.texts(css(".overview p"))
    == ["Send Mother Goose. Tows it to a shop, and is 31 min away."]
}

test "the picture shows what the caller said" {
  tab = open_tab("/")
  expect tab.count(css(".rider, .driven, .roof, .bubble, .axle .warning-red")) == 0
  pick(tab, [
    "3 riders", "7 ft garage", "Gravel or dirt", "Wheels won't roll", "All-wheel drive",
    "Out of gas",
  ])
  expect tab.count(css(".rider")) == 3 and tab.count(css(".ground-gravel, .bubble")) == 2
  expect tab.texts(css(".sign")) == ["Clearance 7 ft"]
  expect tab.count(css(".driven .warning-red")) == 2

  expect tab.count(css(".tarp")) == 1
  tab.click("Car")
  expect tab.count(css(".tarp")) == 0

  tab.click("Front-wheel drive")
  expect tab.attribute(css(".driven > g"), "transform") == "translate(118 -14)"
  tab.click("Rear-wheel drive")
  expect tab.attribute(css(".driven > g"), "transform") == "translate(32 -14)"
}
