// A number that's typed to call back belongs to one call, and never passes to another.
import json
import random
import test_tabs { BrowserTab, css, open_tab, wait }
import ../rules/board { Board }
import ../rules/fleet { trucks }
import ../rules/helpers { named }
import ../rules/link
import ../testing/pressing { hold, number_field, press_slowly, reopen_held, send, with_zip_out }
import ../testing/samples { basement, motorhome }
import ../testing/storing { open_with_board }

with test_tabs

test "Back and Forward carry no number to another call, but an answer or a truck keeps it" {
  set_time_limit(120s)
  tab = open_tab("/")
  send(tab, "Zip", basement)
  send(tab, "Duchess", motorhome)
  hold(tab, "555-0101", motorhome)
  tab.visit("/?call={basement}")
  tab.type(number_field, "555-0202")
  press_slowly(tab, ["Car", "Zip", "Close"])
  expect tab.value(number_field) == "555-0202"

  press_slowly(tab, [reopen_held(1)])
  tab.type(number_field, "555-0101")
  tab.back()
  expect tab.is_checked("Dead battery") and tab.value(number_field) == ""

  tab.type(number_field, "555-0202")
  tab.forward()
  expect tab.address() == "/?call={motorhome}" and tab.value(number_field) == ""
}

test "a number stays through a truck that's closed with Escape, and goes with the hold's form" {
  set_time_limit(120s)
  tab = with_zip_out()
  tab.visit("/?call={basement}")
  tab.type(number_field, "555-0101")
  press_slowly(tab, ["Zip"])
  tab.press("escape")
  wait(1s)
  expect tab.count(css(".details")) == 0 and tab.value(number_field) == "555-0101"

  press_slowly(tab, ["Open sky"])
  expect tab.texts(css(".overview b")) == ["Send Sparky."] and tab.count(css(".hold")) == 0
  press_slowly(tab, ["6 ft basement"])
  expect tab.value(number_field) == ""
}

type Move = answer | open_or_close | reopen | new_call | back | forward

// The tab's history, with the caller that each of its addresses was for.
type History { entries: List<(Text, Int)>, at: Int = 0, callers: Int = 0 }

fn History.caller(self) -> Int { @entries[@at].1 }

// A press that leaves the address as it was adds nothing to the history.
fn History.press(edit self, tab: BrowserTab, label: Text, is_new_caller: Bool = false) {
  press_slowly(tab, [label])
  if is_new_caller { @callers += 1 }
  entry = (tab.address(), if is_new_caller { @callers } else { @caller() })
  if entry.0 == @entries[@at].0 {
    @entries[@at] = entry
  } else {
    @entries.truncate(@at + 1)
    @entries.push(entry)
    @at += 1
  }
}

fn make_move(tab: BrowserTab, edit history: History, move: Move) {
  is_open = tab.count(css(".details")) == 1
  match move {
    :back if history.at > 0 => {
      tab.back()
      history.at -= 1
    }
    :forward if history.at + 1 < history.entries.size => {
      tab.forward()
      history.at += 1
    }
    :open_or_close if is_open => {
      tab.click("Close")
      wait(1s)
      if history.at > 0 { history.at -= 1 } else { history.entries[0].0 = tab.address() }
    }
    :open_or_close => history.press(tab, css("#truck-1 h3 button"))
    :answer if not is_open =>
      history.press(tab, if tab.is_checked("1 rider") { "2 riders" } else { "1 rider" })
    :reopen if not is_open and tab.count(css(".held")) == 1 =>
      history.press(tab, reopen_held(1), is_new_caller: true)
    :new_call if not is_open and tab.is_enabled("New call") => {
      history.press(tab, "New call", is_new_caller: true)
      for label in ["Dead battery", "6 ft basement", "Pavement"] { history.press(tab, label) }
    }
    else => {}
  }
}

// Zip and Duchess are out. Some of the held calls have just the same answers as each other.
fn with_callers_waiting() -> BrowserTab {
  var board = Board()
  expect board.send(trucks, "a", named("Zip"), link.read(basement))
  expect board.send(trucks, "b", named("Duchess"), link.read(motorhome))
  for i, call in [motorhome, basement, basement, motorhome, basement] {
    expect board.hold(trucks, "{i}", "1", link.read(call))
  }

  open_with_board("/?call={basement}&truck=1", json.encode(board))
}

fn check_numbers(moves: [Move]) {
  tab = with_callers_waiting()
  var history = History { entries: [(tab.address(), 0)] }
  for move in moves {
    had_field = tab.count(css("#callback")) == 1
    if had_field and tab.count(css(".details")) == 0 {
      tab.type(number_field, "555-{history.caller()}")
    }

    before = if had_field { tab.value(css("#callback")) } else { "" }

    make_move(tab, edit history, move)
    expect tab.address() == history.entries[history.at].0
    if tab.count(css("#callback")) == 0 { continue }

    after = tab.value(css("#callback"))
    expect after == "" or after == "555-{history.caller()}"
    if move is :answer | :open_or_close { expect after == before }
  }
}

// The moves come from a few seeds, since 200 generated sessions take seven minutes.
test "wherever the dispatcher goes, the field has that caller's own number or none" {
  set_time_limit(120s)
  var dice = random.new(each(0..8))
  moves = List.filled_by(16, _ => Move.all[dice.below(Move.all.size)])

  // A second caller comes first, so that even a few moves can cross from one to another.
  check_numbers([Move.open_or_close, :reopen] + moves)
}

test "a number doesn't pass between two callers whose answers are the same" {
  set_time_limit(120s)
  check_numbers([
    :open_or_close, :reopen, :reopen, :open_or_close, :open_or_close, :reopen, :forward,
    :open_or_close, :back, :forward,
  ])
}
