import test_tabs { BrowserTab, css, open_tab, role, wait }
import ../testing/pressing { press_slowly, reopen_job, send }
import ../testing/reading { certain, group_sizes, jobs, line }
import ../testing/samples { dead_battery }
import ../testing/storing { open_with_board }

with test_tabs

test "a double click sends one truck, lists its job and starts a new call" {
  tab = open_tab("/?call={dead_battery}.unsure-drive")
  expect tab.count(css(".board")) == 0
  press_slowly(tab, ["Open Zip"])
  tab.double_click("Send Zip")
  expect tab.address() == "/?call=" and group_sizes(tab) == ["0", "14", "0"]
  expect tab.texts(css(".board h2")) == ["Out on jobs"] and jobs(tab) == ["Zip"]
  expect tab.count(css(".jobs .side-view")) == 1
  expect tab.texts(css(".jobs .answers"))
    == ["Dead battery · Open sky · Pavement · Driven wheels: Not sure"]
  expect tab.texts(css(".jobs q")) == [
    "I'm sending Zip, our coral scooter, which will be there in about 9 minutes to give you a jump start.",
  ]
}

test "a truck that's out keeps its verdict, but goes last and isn't recommended until it's back" {
  set_time_limit(120s)
  first = open_tab("/")
  send(first, "Zip", dead_battery)
  press_slowly(first, ["Dead battery", "Open sky", "Pavement", "Zip"])
  check_zip_is_out(first)
  first.reload()
  check_zip_is_out(first)
  second = open_tab(first.address())
  check_zip_is_out(second)

  press_slowly(first, ["Close", "Zip is back"])
  for tab in [first, second] { expect tab.texts(css(".overview b")) == ["Send Zip."] }
}

fn check_zip_is_out(tab: BrowserTab) {
  expect group_sizes(tab) == ["4", "8", "2"] and tab.texts(css(".overview b")) == ["Send Sparky."]
  expect tab.texts(css(".prompt h2")) == ["“What are you driving?”"]
  expect certain(tab) == ["Sparky", "Captain Hook", "Billy Goat", "Zip"]
  expect tab.texts(css("#truck-1 .busy-mark")) == ["Out on a job"]
  expect tab.count(css(".truck .busy-mark")) == 1 and tab.count(css(".details .primary")) == 0
  expect tab.texts(css(".details q"))
    == ["Zip, our coral scooter, can do this, but is busy with another call."]
}

test "a maybe or a ruled-out truck has no button to send it" {
  tab = open_tab("/")
  for (number, name, can_go) in [(2, "Sparky", true), (12, "Pancake", false), (3, "Jimmy", false)] {
    tab.visit("/?call={dead_battery}&truck={number}")
    expect tab.is_visible("Send {name}") == can_go
  }
}

test "a double click ends or reopens only one job" {
  set_time_limit(120s)
  tab = open_tab("/")
  for name in ["Zip", "Sparky", "Billy Goat"] { send(tab, name, dead_battery) }
  tab.double_click("Zip is back")
  expect jobs(tab) == ["Sparky", "Billy Goat"]
  wait(1s)
  tab.double_click(reopen_job(1))
  expect jobs(tab) == ["Billy Goat"] and tab.address() == "/?call={dead_battery}"
}

test "Back and “New call” leave a job alone, and “Reopen” brings back its whole call" {
  call = "breakdown.suv.six_feet.pavement.rolling.all_wheel.riders-5"
  tab = open_tab("/?call={call}")
  press_slowly(tab, ["Call a taxi, and push it into the open", "Send Pancake"])
  expect tab.has_text(css(".jobs .answers"), "riders · Riders go by taxi · Pushed into the open")
  tab.back()
  expect tab.address() == "/?call={call}.taxi.push" and jobs(tab) == ["Pancake"]
  expect tab.texts(css(".overview b")) == ["Send Dolly."]

  press_slowly(tab, ["New call", "Reopen"])
  expect tab.count(css(".board")) == 1 and line(tab) == ["Pancake's job was reopened."]
  expect tab.address() == "/?call={call}.taxi.push"
  expect tab.texts(css(".overview b")) == ["Send Pancake."]
}

test "a job lists a push that was arranged, even if its truck needs none" {
  set_time_limit(120s)
  tab = open_tab("/?call=breakdown.suv.six_feet.pavement.rolling.all_wheel.riders-5")
  press_slowly(tab, ["Call a taxi, and push it into the open", "7 ft garage"])
  press_slowly(tab, ["Dolly", "Send Dolly"])
  expect tab.texts(css(".jobs .answers"))[0].ends_with("Riders go by taxi · Pushed into the open")
  expect tab.texts(css(".jobs q"))[0]
    .ends_with("to tow it to a shop. A taxi will come for the riders.")
}

test "a truck that's sent in one tab can't be sent in another, and no link has the board" {
  set_time_limit(120s)
  address = "/?call={dead_battery}&truck=1"
  (first, second) = (open_tab(address), open_tab(address))
  expect second.is_visible(role(:button, "Send Zip"))
  first.click("Send Zip")
  expect not second.is_visible(role(:button, "Send Zip")) and jobs(second) == ["Zip"]
  expect second.texts(css(".details .busy-mark")) == ["Out on a job"]
  first.reload()
  expect jobs(first) == ["Zip"]
  expect jobs(open_tab(second.address(), browser: "colleague")).is_empty()
}

const zips_job = `{"jobs":[{"id":"a","truck":1,"call":"lockout.pavement"}]}`

test "a saved board loads with nothing but its jobs" {
  tab = open_with_board("/", zips_job)
  expect jobs(tab) == ["Zip"] and tab.texts(css(".jobs .answers")) == ["Locked out · Pavement"]
}

test "a saved board that can't be read counts as empty" {
  set_time_limit(120s)
  damaged = each("", "null", zips_job[..20], zips_job.replace("1", "99"))
  tab = open_with_board("/?call={dead_battery}", damaged)
  expect tab.count(css(".board")) == 0
  send(tab, "Zip", dead_battery)
  expect jobs(tab) == ["Zip"]
}
