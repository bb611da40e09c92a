// A press is checked against the newest saved board, which its tab may not have heard of yet.
import test_tabs { BrowserTab, css, open_tab }
import ../testing/pressing { press_slowly, reopen_held, send, with_zip_back }
import ../testing/reading { jobs, line, on_hold, ready_to_send }
import ../testing/samples { dead_battery, motorhome, refusal, zip_is_out_again }
import ../testing/storing { open_with_board, plant_board, stored_board }

with test_tabs

const lockout = "lockout.pavement"

// Real tabs hear each other at once, so the other one works on a copy, in a browser of its own.
fn unheard_by(tab: BrowserTab, work: fn(BrowserTab)) {
  other = open_with_board("/", stored_board(tab), browser: "elsewhere")
  work(other)
  plant_board(tab, stored_board(other), is_heard: false)
}

test "a tab that hasn't heard of a job can't send its truck again" {
  set_time_limit(120s)
  tab = open_tab("/?call={dead_battery}&truck=1")
  unheard_by(tab, other => send(other, "Zip", lockout))
  tab.click("Send Zip")
  expect tab.is_visible(refusal) and tab.address() == "/?call={dead_battery}&truck=1"
  expect tab.texts(css(".jobs .answers")) == ["Locked out · Pavement"]
}

test "a tab that's out of date can't end or reopen the same truck's next job" {
  set_time_limit(120s)
  tab = open_tab("/")
  send(tab, "Zip", lockout)
  unheard_by(tab, other => {
    press_slowly(other, ["Zip is back"])
    send(other, "Zip", lockout)
  })

  tab.click(each("Zip is back", "Reopen"))
  expect tab.is_visible(refusal) and jobs(tab) == ["Zip"] and tab.address() == "/?call="
}

test "a tab that's out of date can't send a truck that's now kept for an older call" {
  set_time_limit(120s)
  tab = with_zip_back(["555-0100", "555-0107"])
  press_slowly(tab, [reopen_held(1)])
  unheard_by(tab, other => other.click("Undo"))
  tab.click("Send Zip to 555-0107")
  expect jobs(tab).is_empty() and ready_to_send(tab) == ["Send Zip to 555-0100"]
}

test "a tab that's out of date can't reopen a held call that has become a job" {
  set_time_limit(120s)
  tab = with_zip_back(["555-0101"])
  tab.visit("/?call={motorhome}")
  unheard_by(tab, other => other.click("Send Zip to 555-0101"))
  tab.click(reopen_held(1))
  expect jobs(tab) == ["Zip"] and tab.texts(css(".sent-to")) == ["Sent to 555-0101"]
  expect tab.is_visible(refusal) and on_hold(tab).is_empty()
  expect tab.address() == "/?call={motorhome}" and line(tab) == ["Zip's job was ended."]
}

test "a tab that's out of date can't act on a line that it hasn't shown" {
  set_time_limit(120s)
  tab = with_zip_back([])
  unheard_by(tab, other => {
    send(other, "Zip", lockout)
    other.click("Reopen")
  })

  tab.click(each("Undo", "Dismiss"))
  expect tab.is_visible(refusal) and jobs(tab).is_empty()
  expect line(tab) == ["Zip's job was reopened."]
}

test "a tab that hasn't heard that a truck is out again can't put its old job back" {
  set_time_limit(120s)
  tab = with_zip_back([])
  unheard_by(tab, other => send(other, "Zip", lockout))
  tab.click("Undo")
  expect tab.is_visible(refusal) and tab.is_visible(zip_is_out_again)
  expect tab.texts(css(".jobs .answers")) == ["Locked out · Pavement"]
}
