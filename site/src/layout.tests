// Text can be on the page and still be out of sight, so these tests measure where things are.
import test_tabs { BrowserTab, css, open_tab, wait }
import ./testing/pressing { hold, press_slowly, reopen_job, send }
import ./testing/reading { jobs, line }
import ./testing/samples { basement, dead_battery }

with test_tabs

fn is_inside(tab: BrowserTab, inner: Str, outer: Str) -> Bool {
  (part, whole) = (tab.bounding_box(css(inner)), tab.bounding_box(css(outer)))
  whole.y <= part.y and part.y + part.height <= whole.y + whole.height
}

// Opens each of the page's dialogs, in windows that are too short to show all of it.
fn each_dialog() -> BrowserTab {
  misheard = "/?practice=3&call=fuel.car.ten_feet.pavement.stuck.front.riders-1"
  (address, button) = each(
    ("{misheard}", "Duchess"),
    ("{misheard}&truck=14", "Send Duchess"),
    ("{misheard}", "All questions (7 of 7 answered)"),
  )
  (width, height) = each((360, 640), (740, 360))

  tab = open_tab(address)
  tab.resize(width, height)
  tab.press_in(button, "enter")
  wait(1s)
  tab
}

test "every dialog opens with its heading in sight" {
  set_time_limit(120s)
  expect is_inside(each_dialog(), "dialog h2", "dialog")
}

test "an arrow key never picks a choice that's hidden behind the sheet's button" {
  tab = open_tab("/")
  tab.resize(1024, 700)
  tab.press_in("All questions (0 of 7 answered)", "enter")
  wait(1s)
  for key in ["tab", "tab", "down", "down", "down", "down"] { tab.press(key) }
  expect tab.is_focused("Vehicle: Not sure")
  choice = tab.bounding_box(css(":focus"))
  expect choice.y + choice.height <= tab.bounding_box(css("dialog footer")).y
}

fn check_focus_is_in_sight(tab: BrowserTab) {
  // Between the last control and the first, the focus is with the browser.
  if tab.count(css("dialog :focus")) == 0 { return }

  expect is_inside(tab, "dialog :focus", "dialog")
  if tab.count(css("dialog footer:not(:focus-within)")) == 1 {
    control = tab.bounding_box(css("dialog :focus"))
    expect control.y + control.height <= tab.bounding_box(css("dialog footer")).y
  }
}

test "every control that the keyboard reaches in a dialog is in sight" {
  set_time_limit(120s)
  tab = each_dialog()
  for _ in 0..=tab.count(css("dialog :is(button, summary, fieldset)")) {
    check_focus_is_in_sight(tab)
    for _ in 0..tab.count(css("fieldset:has(input:focus) input")) {
      tab.press("down")
      check_focus_is_in_sight(tab)
    }

    tab.press("tab")
  }
}

fn has_question_in_sight(tab: BrowserTab, height: F64) -> Bool {
  (question, replies) = (tab.bounding_box(css(".prompt h2")), tab.bounding_box(css(".replies")))
  question.y >= 0.0 and replies.y + replies.height <= height
}

test "on a phone, the board and the hold never push the question off the first screen" {
  set_time_limit(120s)
  tab = open_tab("/?call={basement}")
  tab.resize(360, 640)
  press_slowly(tab, ["Zip", "Send Zip"])
  expect has_question_in_sight(tab, 640.0)

  hold(tab, "W".repeat(40), basement)
  expect has_question_in_sight(tab, 640.0)
  send(tab, "Sparky", dead_battery)
  press_slowly(tab, ["Zip is back"])
  tab.visit("/?call={basement}")
  expect tab.is_visible("Put on hold") and has_question_in_sight(tab, 640.0)
  expect not tab.overflows_horizontally(css("html"))

  press_slowly(tab, [reopen_job(1)])
  expect has_question_in_sight(tab, 640.0)
  tab.click("Zip")
  expect not tab.overflows_horizontally(css(".details"))
}

test "the line tops the board, fits a phone, and isn't pressed by the double click that brings it" {
  set_time_limit(120s)
  number = "W".repeat(40)
  tab = open_tab("/?call={basement}")
  tab.resize(360, 640)
  press_slowly(tab, ["Zip", "Send Zip"])
  for _ in 0..2 { hold(tab, number, basement) }
  press_slowly(tab, ["Zip is back", "Send Zip to {number}"])
  tab.double_click("Zip is back")
  expect line(tab) == ["Zip's job for {number} was ended."] and tab.address() == "/?call="
  expect tab.bounding_box(css(".taken-off")).y < tab.bounding_box(css(".held")).y
  expect not tab.overflows_horizontally(css("html"))

  wait(1s)
  tab.double_click("Undo")
  expect jobs(tab) == ["Zip"] and tab.count(css(".held li")) == 1
  expect line(tab).is_empty() and tab.address() == "/?call="

  wait(1s)
  press_slowly(tab, [reopen_job(1)])
  expect line(tab).size == 1 and has_question_in_sight(tab, 640.0)
}

test "the warning that the board isn't saved stays in sight, and leaves room for the question" {
  set_time_limit(120s)
  tab = open_tab("/?call={basement}")
  tab.resize(360, 640)
  tab.set_storage_full(true)
  press_slowly(tab, ["Zip", "Send Zip"])
  expect has_question_in_sight(tab, 640.0) and not tab.overflows_horizontally(css("html"))

  press_slowly(tab, ["Zip is back"])
  expect tab.bounding_box(css(".top-bar")).y < 0.0 and tab.bounding_box(css(".unsaved")).y == 0.0
}
