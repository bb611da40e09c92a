// A number that's typed to call back belongs to one call, and never passes to another.
import test_tabs { css, open_tab }
import ../reading { hold, press_slowly, send }

with test_tabs

const basement = "battery.six_feet.pavement"
const motorhome = "breakdown.motorhome.open_sky.pavement.rolling.riders-2"
const field = "Number to call back"

test "Back and Forward carry no number to another call, but an answer or a truck keeps it" {
  set_time_limit(120s)
  tab = open_tab("/")
  send(tab, "Zip", basement)
  send(tab, "Duchess", motorhome)
  hold(tab, "555-0101", motorhome)
  tab.visit("/?call={basement}")
  tab.type(field, "555-0202")
  press_slowly(tab, ["Car", "Zip", "Close"])
  expect tab.value(field) == "555-0202"

  press_slowly(tab, [css(".held button", text: "Reopen")])
  tab.type(field, "555-0101")
  tab.back()
  expect tab.is_checked("Dead battery") and tab.value(field) == ""

  tab.type(field, "555-0202")
  tab.forward()
  expect tab.address() == "/?call={motorhome}" and tab.value(field) == ""
}
