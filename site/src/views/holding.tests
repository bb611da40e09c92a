import test_tabs { css, open_tab }
import ../testing/pressing { hold, number_field, press_slowly, reopen_held, send, with_zip_out }
import ../testing/reading { group_sizes, jobs, on_hold, ready_to_send }
import ../testing/samples { basement, motorhome, motorhome_without_riders }
import ../testing/storing { plant_board, stored_board }

with test_tabs

const stuck_suv = "breakdown.suv.open_sky.pavement.stuck.riders-3"
const in_mud = "breakdown.car.open_sky.mud.riders-1"

test "a truck that's back is kept for the oldest held call, until a better one is back too" {
  set_time_limit(120s)
  tab = open_tab("/")
  send(tab, "Waffle", stuck_suv)
  send(tab, "Mudlark", in_mud)
  hold(tab, "555-0101", stuck_suv)
  hold(tab, "555-0102", in_mud)
  expect on_hold(tab) == ["555-0101", "555-0102"] and ready_to_send(tab).is_empty()
  expect tab.address() == "/?call="
  expect tab.texts(css(".held .answers"))[1]
    == "Breakdown or crash · Car · Open sky · Mud, sand or snow · 1 rider"

  press_slowly(tab, ["Mudlark is back"])
  expect ready_to_send(tab) == ["Send Mudlark to 555-0101"] and tab.count(css(".held q")) == 1
  tab.visit("/?call={in_mud}")
  expect group_sizes(tab) == ["1", "0", "13"]
  expect tab.texts(css("#truck-11 .busy-mark")) == ["Kept for 555-0101"]
  expect tab.texts(css(".prompt button")) == ["Copy", "Put on hold"]

  press_slowly(tab, ["Waffle is back"])
  expect ready_to_send(tab) == ["Send Waffle to 555-0101", "Send Mudlark to 555-0102"]
  expect tab.texts(css("#truck-11 .busy-mark")) == ["Kept for 555-0102"]
  tab.double_click("Send Mudlark to 555-0102")
  expect jobs(tab) == ["Mudlark"] and tab.texts(css(".sent-to")) == ["Sent to 555-0102"]
  expect on_hold(tab) == ["555-0101"] and ready_to_send(tab) == ["Send Waffle to 555-0101"]
  expect tab.address() == "/?call={in_mud}"
}

test "only a call that a busy truck will work for can be held, and it keeps its taxi" {
  set_time_limit(120s)
  tab = open_tab("/?call={motorhome}")
  press_slowly(tab, ["Send Duchess"])
  tab.back()
  tab.click("10 ft canopy")
  expect group_sizes(tab) == ["0", "0", "14"] and tab.has_text(css(".prompt"), "another company")
  expect not tab.is_visible("Put on hold")

  press_slowly(tab, ["Open sky", "4 riders"])
  expect tab.is_visible("A dead end") and not tab.is_visible("Put on hold")
  press_slowly(tab, ["Call a taxi for the riders"])
  tab.type(number_field, "   ")
  press_slowly(tab, ["Put on hold"])
  expect tab.is_visible("Enter a number to call back.") and on_hold(tab).is_empty()
  expect tab.address() == "/?call={motorhome_without_riders}.riders-4.taxi"

  tab.type(number_field, " 555-0103 ")
  expect not tab.is_visible("Enter a number to call back.")
  press_slowly(tab, ["Put on hold", "Duchess is back"])
  expect on_hold(tab) == ["555-0103"]
    and tab.texts(css(".held q")) == [
      "I'm sending Duchess, our purple heavy wrecker, which will be there in about 47 minutes to tow it to a shop. A taxi will come for the riders.",
    ]
}

test "a call can be held while the page is still asking, and a double click holds it once" {
  set_time_limit(120s)
  tab = with_zip_out()
  tab.visit("/?call={basement}")
  expect tab.is_visible(css(".prompt.asking"))
    and tab.texts(css(".hold q"))
      == ["The trucks that can do this are all busy. I'll call you back as soon as one is free."]
  tab.type(number_field, "9".repeat(41))
  press_slowly(tab, ["Put on hold"])
  expect tab.is_visible("That's too long. Use 40 characters at most.")

  tab.type(number_field, "555-0104")
  press_slowly(tab, ["Motorhome"])
  tab.double_click("Put on hold")
  expect on_hold(tab) == ["555-0104"] and tab.address() == "/?call="
}

test "reopening a held call passes its truck on, and forgets a number that was half typed" {
  set_time_limit(120s)
  whole_call = "battery.car.six_feet.pavement.rolling.rear.riders-1.taxi"
  tab = with_zip_out()
  hold(tab, "555-0105", whole_call)
  hold(tab, "555-0106", basement)
  tab.visit("/?call={basement}")
  press_slowly(tab, ["Zip is back"])
  tab.type(number_field, "555-99")
  press_slowly(tab, [reopen_held(1)])
  expect tab.address() == "/?call={whole_call}" and tab.value(number_field) == ""
  expect on_hold(tab) == ["555-0106"] and ready_to_send(tab) == ["Send Zip to 555-0106"]
}

test "practice neither shows a held call nor loses a truck to it" {
  set_time_limit(120s)
  tab = with_zip_out()
  hold(tab, "555-0108", basement)
  press_slowly(tab, ["Zip is back"])
  tab.visit("/?practice=2&call={basement}")
  expect tab.count(css(".board, .busy-mark, .hold")) == 0
  expect tab.texts(css(".overview b")) == ["Send Zip."]
}

test "random presses never break a page that has a board, or lose a truck" {
  set_time_limit(120s)
  tab = with_zip_out()
  hold(tab, "555-0109", basement)
  tab.visit("/?call={basement}")
  tab.run_random_steps(40)
  expect tab.count(css(".truck")) == 14
}

test "“Copy” beside the hold's sentence only copies, and Enter in the field only holds" {
  set_time_limit(120s)
  tab = with_zip_out()
  tab.visit("/?call={basement}")
  press_slowly(tab, ["Copy"])
  expect tab.copied() == tab.texts(css(".hold q"))[0]
  expect not tab.is_visible("Enter a number to call back.")

  tab.type(number_field, "555-01")
  press_slowly(tab, ["Copy"])
  expect on_hold(tab).is_empty() and tab.address() == "/?call={basement}"
  expect tab.value(number_field) == "555-01"

  tab.set_clipboard("555-0102")
  tab.type(number_field, "555-0102")
  tab.press_in(number_field, "enter")
  expect on_hold(tab) == ["555-0102"] and tab.copied() == "555-0102"
}

test "“Copy” on a held call copies its sentence, and leaves the board and the desk alone" {
  set_time_limit(120s)
  tab = with_zip_out()
  hold(tab, "555-0101", basement)
  tab.visit("/?call={motorhome}")
  press_slowly(tab, ["Zip is back", css(".held button", text: "Copy")])
  expect tab.copied()
    == "I'm sending Zip, our coral scooter, which will be there in about 9 minutes to give you a jump start."
  expect on_hold(tab) == ["555-0101"] and jobs(tab).is_empty()
  expect tab.address() == "/?call={motorhome}"
}

// The buttons are read from the page, so one that's added later is tried too.
test "of all the buttons round a typed number, only “Put on hold” holds, and only “Copy” copies" {
  set_time_limit(120s)
  (truck, call) = each(
    ("Zip", basement),
    ("Mother Goose", "breakdown.car.eight_feet.pavement.rolling.unsure-drive.riders-2"),
    ("Waffle", "breakdown.suv.six_feet.pavement.rolling.all_wheel.riders-4.push"),
  )
  tab = open_tab("/")
  send(tab, truck, call)
  saved = stored_board(tab)
  tab.visit("/?call={call}")

  buttons = ":is(.top-bar, .stage, .board) button:enabled"
  var holding = List<Text>(), copying = List<Text>()
  for label in tab.texts(css(buttons)) {
    plant_board(tab, saved)
    tab.visit("/?call={call}")
    tab.set_clipboard("555-0102")
    tab.type(number_field, "555-0102")
    press_slowly(tab, [css(buttons, text: label)])
    if (stored_board(tab) else "").contains("555-0102") { holding.push(label) }
    if tab.copied() != "555-0102" { copying.push(label) }
  }

  expect holding == ["Put on hold"] and copying == ["Copy"]
}
