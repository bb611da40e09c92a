import test_tabs { BrowserTab, css, open_tab }
import ../reading { hold, jobs, line, press_slowly, send }

with test_tabs

const dead_battery = "battery.open_sky.pavement"
const basement = "battery.six_feet.pavement"
const refusal = "The board had changed, so that wasn't done."

fn reopen_call(tab: BrowserTab, place: Int) {
  press_slowly(tab, [css(".held li:nth-child({place}) button", text: "Reopen")])
}

test "each “is back” or “Reopen” replaces the line, and nothing else that's done on a call does" {
  set_time_limit(120s)
  tab = open_tab("/")
  send(tab, "Zip", basement)
  hold(tab, "555-0101", basement)
  expect line(tab).is_empty()
  reopen_call(tab, 1)
  hold(tab, "555-0102", basement)
  send(tab, "Sparky", dead_battery)
  tab.back()
  press_slowly(tab, ["Close", "New call", "Motorhome"])
  expect line(tab) == ["The call from 555-0101 was reopened."]

  press_slowly(tab, ["Zip is back", "Send Zip to 555-0102"])
  expect line(tab) == ["Zip's job was ended."]
  press_slowly(tab, ["Zip is back"])
  expect line(tab) == ["Zip's job for 555-0102 was ended."]
  press_slowly(tab, ["Reopen"])
  expect line(tab) == ["Sparky's job was reopened."]
}

test "practice shows no line, and once it's dismissed the board takes no room" {
  set_time_limit(120s)
  tab = open_tab("/")
  send(tab, "Zip", dead_battery)
  press_slowly(tab, ["Zip is back", "Practice"])
  expect tab.count(css(".board")) == 0
  press_slowly(tab, ["Leave practice", "Motorhome"])
  expect line(tab) == ["Zip's job was ended."]

  tab.double_click("Dismiss")
  expect tab.count(css(".board")) == 0 and tab.address() == "/?call=motorhome"
  expect not tab.is_visible(refusal)
  tab.reload()
  expect tab.count(css(".board")) == 0
}

test "a tab that's out of date can't act on a line that it hasn't shown" {
  set_time_limit(120s)
  tab = open_tab("/")
  send(tab, "Zip", dead_battery)
  press_slowly(tab, ["Zip is back"])
  newer = `{"jobs":[],"last":{"removal":{"reopened":{"id":"a","truck":1,"call":"lockout.pavement"}},"place":0}}`
  tab.store(:local, "board", newer, is_heard: false)
  tab.click("Dismiss")
  expect tab.is_visible(refusal) and jobs(tab).is_empty()
  expect line(tab) == ["Zip's job was reopened."]
}
