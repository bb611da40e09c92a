import test_tabs { css, open_tab, wait }
import ../testing/pressing {
  hold, number_field, press_slowly, reopen_held, send, with_zip_back, with_zip_out,
}
import ../testing/reading { group_sizes, jobs, line, on_hold, ready_to_send }
import ../testing/samples {
  basement, dead_battery, motorhome, motorhome_without_riders, refusal, zip_is_out_again,
}
import ../testing/storing { open_with_board, stored_board }

with test_tabs

test "each “is back” or “Reopen” replaces the line, and nothing else that's done on a call does" {
  set_time_limit(120s)
  tab = open_tab("/")
  send(tab, "Zip", basement)
  hold(tab, "555-0101", basement)
  expect line(tab).is_empty()
  press_slowly(tab, [reopen_held(1)])
  hold(tab, "555-0102", basement)
  send(tab, "Sparky", dead_battery)
  tab.back()
  press_slowly(tab, ["Close", "New call", "Motorhome"])
  expect line(tab) == ["The call from 555-0101 was reopened."]

  press_slowly(tab, ["Zip is back", "Send Zip to 555-0102"])
  expect line(tab) == ["Zip's job was ended."]
  press_slowly(tab, ["Zip is back"])
  expect line(tab) == ["Zip's job for 555-0102 was ended."]
  press_slowly(tab, ["Reopen"])
  expect line(tab) == ["Sparky's job was reopened."]
}

test "practice shows no line, and once it's dismissed the board takes no room" {
  set_time_limit(120s)
  tab = open_tab("/")
  send(tab, "Zip", dead_battery)
  press_slowly(tab, ["Zip is back", "Practice"])
  expect tab.count(css(".board")) == 0
  press_slowly(tab, ["Leave practice", "Motorhome"])
  expect line(tab) == ["Zip's job was ended."]

  tab.double_click("Dismiss")
  expect tab.count(css(".board")) == 0 and tab.address() == "/?call=motorhome"
  expect not tab.is_visible(refusal)
  tab.reload()
  expect tab.count(css(".board")) == 0
}

test "a double click ends one job, and another puts it back in its place" {
  set_time_limit(120s)
  tab = open_tab("/")
  for name in ["Zip", "Sparky", "Billy Goat"] { send(tab, name, dead_battery) }
  tab.visit("/?call={dead_battery}")
  expect group_sizes(tab) == ["4", "8", "2"]
  tab.double_click("Sparky is back")
  expect jobs(tab) == ["Zip", "Billy Goat"] and line(tab) == ["Sparky's job was ended."]
  expect tab.texts(css(".overview b")) == ["Send Sparky."] and group_sizes(tab) == ["4", "8", "2"]

  wait(1s)
  tab.double_click("Undo")
  expect jobs(tab) == ["Zip", "Sparky", "Billy Goat"] and line(tab).is_empty()
  expect tab.address() == "/?call={dead_battery}" and not tab.is_visible(refusal)
  expect tab.texts(css(".overview b")) == ["Send Captain Hook."]
  expect group_sizes(tab) == ["4", "8", "2"]
}

test "the line survives a reload and is the same in every tab, but isn't in a link" {
  set_time_limit(120s)
  first = open_tab("/")
  send(first, "Zip", dead_battery)
  press_slowly(first, ["Zip is back"])
  expect first.count(css(".board")) == 1
  expect first.texts(css(".board :is(p, button)")) == ["Zip's job was ended.", "Undo", "Dismiss"]
  send(first, "Duchess", motorhome)
  first.reload()
  second = open_tab("/")
  for tab in [first, second] { expect line(tab) == ["Zip's job was ended."] }
  expect line(open_tab(first.address(), browser: "colleague")).is_empty()

  press_slowly(second, ["Undo"])
  for tab in [first, second] {
    expect jobs(tab) == ["Zip", "Duchess"] and line(tab).is_empty()
  }
}

test "only the last job that was taken off comes back" {
  set_time_limit(120s)
  tab = open_tab("/")
  for name in ["Zip", "Sparky"] { send(tab, name, dead_battery) }
  press_slowly(tab, ["Zip is back", "Sparky is back"])
  expect line(tab) == ["Sparky's job was ended."]
  press_slowly(tab, ["Undo"])
  expect jobs(tab) == ["Sparky"] and line(tab).is_empty()
}

test "a held call that's put back gets its place and its truck back" {
  set_time_limit(120s)
  tab = with_zip_back(["555-0101", "555-0102"])
  press_slowly(tab, [reopen_held(1)])
  expect line(tab) == ["The call from 555-0101 was reopened."]
  expect tab.texts(css("#truck-1 .busy-mark")) == ["Kept for 555-0102"]

  tab.type(number_field, "555-99")
  press_slowly(tab, ["Undo"])
  expect on_hold(tab) == ["555-0101", "555-0102"]
  expect ready_to_send(tab) == ["Send Zip to 555-0101"]
  expect tab.has_text(css(".held li:last-child"), "Waiting for a truck.")
  expect tab.address() == "/?call={basement}" and tab.value(number_field) == "555-99"
}

test "a held call goes back ahead of later ones, even if an earlier one has been sent" {
  set_time_limit(120s)
  tab = with_zip_back(["555-0101", "555-0102", "555-0103"])
  press_slowly(tab, [reopen_held(2)])
  press_slowly(tab, ["Send Zip to 555-0101"])
  tab.type(number_field, "555-0104")
  press_slowly(tab, ["Put on hold", "Undo"])
  expect on_hold(tab) == ["555-0102", "555-0103", "555-0104"]
  expect jobs(tab) == ["Zip"] and tab.texts(css(".sent-to")) == ["Sent to 555-0101"]
}

test "a caller who's held again before “Undo” is listed twice, and only the first gets the truck" {
  set_time_limit(120s)
  tab = with_zip_out()
  hold(tab, "555-0101", basement)
  press_slowly(tab, [reopen_held(1)])
  tab.type(number_field, "555-0101")
  press_slowly(tab, ["Put on hold", "Undo"])
  expect on_hold(tab) == ["555-0101", "555-0101"] and line(tab).is_empty()

  press_slowly(tab, ["Zip is back"])
  expect ready_to_send(tab) == ["Send Zip to 555-0101"]
  expect tab.has_text(css(".held li:first-child"), "Send Zip to 555-0101")
  expect tab.has_text(css(".held li:last-child"), "Waiting for a truck.")
}

test "a reopened job comes back with its number and its taxi, and leaves the desk alone" {
  set_time_limit(120s)
  tab = open_tab("/")
  send(tab, "Duchess", motorhome)
  tab.visit("/?call={motorhome_without_riders}.riders-4")
  press_slowly(tab, ["Call a taxi for the riders"])
  tab.type(number_field, "555-0105")
  press_slowly(tab, ["Put on hold", "Duchess is back", "Send Duchess to 555-0105", "Reopen"])
  expect line(tab) == ["Duchess's job for 555-0105 was reopened."]

  press_slowly(tab, ["New call", "Undo"])
  expect tab.address() == "/?call=" and group_sizes(tab) == ["0", "14", "0"]
  expect jobs(tab) == ["Duchess"] and tab.texts(css(".sent-to")) == ["Sent to 555-0105"]
  expect tab.texts(css(".jobs q"))[0].ends_with("A taxi will come for the riders.")
}

test "a truck that never came back is no longer kept for a held call" {
  set_time_limit(120s)
  tab = with_zip_back(["555-0101"])
  expect tab.is_visible("Send Zip to 555-0101")
  press_slowly(tab, ["Undo"])
  expect jobs(tab) == ["Zip"] and on_hold(tab) == ["555-0101"]
  expect not tab.is_visible("Send Zip to 555-0101") and tab.is_visible("Waiting for a truck.")
}

test "a job can't be put back once its truck is out on another, and the line says so" {
  set_time_limit(120s)
  tab = with_zip_back(["555-0101"])
  expect tab.is_enabled("Undo") and not tab.is_visible(zip_is_out_again)
  press_slowly(tab, ["Send Zip to 555-0101"])
  expect line(tab) == ["Zip's job was ended."]
  expect tab.is_disabled("Undo") and tab.is_visible(zip_is_out_again)

  press_slowly(tab, ["Dismiss"])
  expect line(tab).is_empty() and tab.texts(css(".sent-to")) == ["Sent to 555-0101"]
}

test "a board that was saved before there was an Undo loads, and comes back whole" {
  set_time_limit(120s)
  whole = "breakdown.suv.six_feet.pavement.rolling.all_wheel.riders-5.taxi.push"
  saved = `{"jobs":[{"id":"a","truck":12,"call":"CALL","number":"1"}],"held":[{"id":"b","number":"2","call":"CALL"}]}`.replace(
    "CALL",
    whole,
  )
  tab = open_with_board("/", saved)
  expect jobs(tab) == ["Pancake"] and on_hold(tab) == ["2"] and line(tab).is_empty()

  for button in ["Pancake is back", reopen_held(1)] {
    press_slowly(tab, [button])
    expect stored_board(tab) != saved
    press_slowly(tab, ["Undo"])
    expect stored_board(tab) == saved
  }
}
