import test_tabs { css, open_tab, role }
import ../testing/pressing { pick, press_slowly, send, with_zip_out }
import ../testing/reading { group_sizes, jobs }
import ../testing/samples { dead_battery }
import ../testing/storing { stored_board }

with test_tabs

test "a trainee hears a caller out, sends the right truck and takes the next call" {
  tab = open_tab("/?call=mud")
  tab.click("Practice")
  expect tab.texts(css(".prompt .caller-says")) == ["Marta: Concrete."]
  expect not tab.is_visible("Me, my husband and the twins.")
  tab.click(css("#facet-riders summary"))
  expect tab.is_visible("Me, my husband and the twins.")

  pick(tab, ["Pavement", "8 ft garage", "Car", "4 riders"])
  press_slowly(tab, ["Open Mother Goose", "Send Mother Goose"])
  expect tab.texts(css("dialog h2")) == ["Good call!"] and tab.count(css(".slip")) == 0

  tab.click("Next caller")
  expect tab.has_text(css(".banner"), "Practice call 2 of 6")
    and group_sizes(tab) == ["0", "14", "0"]
  expect not tab.is_visible(role(:dialog)) and tab.count(css(".ask[open]")) == 0
}

test "a misheard ceiling wastes a trip, and the call can be tried again" {
  tab = open_tab("/?practice=4&call=car.eight_feet.pavement.riders-1")
  press_slowly(tab, ["Mother Goose", "Send Mother Goose"])
  expect tab.texts(css("dialog h2")) == ["A wasted trip."]
  expect tab.texts(css("dialog .sign")) == ["Clearance 7 ft"]
  expect tab.texts(css("dialog .reasons p")) == ["7 ft garage: Stands 7 ft 10 in tall."]
  expect tab.is_visible("You picked “8 ft garage”, but that means “7 ft garage”.")

  tab.click("Back to this call")
  expect not tab.is_visible(role(:dialog)) and tab.is_checked("8 ft garage")
  expect tab.has_text(css(".banner"), "Priya")
}

test "the debrief goes over every answer that was misheard" {
  tab = open_tab("/?practice=3&call=fuel.car.ten_feet.pavement.stuck.front.riders-1&truck=14")
  tab.click("Send Duchess")
  expect tab.texts(css("dialog h2")) == ["You got lucky."] and tab.count(css(".slip")) == 7
}

test "a long debrief opens at its verdict" {
  tab = open_tab("/?practice=4&call=suv.eight_feet.pavement.rolling.front.riders-3&truck=10")
  tab.resize(1366, 650)
  press_slowly(tab, ["Send Mother Goose"])
  expect tab.bounding_box(css("dialog h2", text: "A wasted trip.")).y >= 0.0
}

test "a good call would have been only luck without any answer that it needed" {
  set_time_limit(120s)
  tab = open_tab("/")
  for (caller, call, truck) in [
    (3, "motorhome.open_sky.gravel.rolling.riders-2", 14),
    (2, "battery.pavement", 1),
  ] {
    tab.visit("/?practice={caller}&call={call}&sent={truck}")
    expect tab.texts(css("dialog h2")) == ["Good call!"]
    for word in call.split('.') {
      tab.visit("/?practice={caller}&call={call.replace(word, "")}&sent={truck}")
      expect tab.texts(css("dialog h2")) == ["You got lucky."]
    }
  }
}

test "a guess that works is called luck, and the last call ends the practice" {
  tab = open_tab("/?practice=6")
  press_slowly(tab, ["Donut", "Send Donut"])
  expect tab.texts(css("dialog h2")) == ["You got lucky."]
  press_slowly(tab, ["Finish practice", "Donut"])
  expect not tab.is_visible(css(".banner")) and not tab.is_visible("Send Donut")
}

test "a link to a caller who doesn't exist is an ordinary call" {
  tab = open_tab("/?sent=1&practice={each("0", "7", "x", "-9223372036854775808")}")
  expect tab.count(css(".banner, dialog")) == 0 and group_sizes(tab) == ["0", "14", "0"]
}

test "a dead end in practice sends the trainee back to the answers, and not for a taxi" {
  tab = open_tab("/?practice=1&call=breakdown.car.pavement.riders-5")
  expect tab.has_text(css(".prompt"), "check your answers") and tab.count(css(".replies")) == 0
}

test "practice treats every truck as free, and neither shows nor changes the board" {
  set_time_limit(120s)
  tab = open_tab("/")
  send(tab, "Zip", dead_battery)
  saved = stored_board(tab)
  press_slowly(tab, ["Practice", "Skip", "Dead battery", "6 ft basement", "Pavement"])
  expect tab.count(css(".board, .busy-mark")) == 0
    and tab.texts(css(".overview b")) == ["Send Zip."]
  press_slowly(tab, ["Open Zip", "Send Zip"])
  expect tab.texts(css("dialog h2")) == ["Good call!"]

  press_slowly(tab, ["Back to this call", "Leave practice"])
  expect jobs(tab) == ["Zip"] and stored_board(tab) == saved
}

test "skipping the last call ends the practice, and the board shows again" {
  set_time_limit(120s)
  tab = with_zip_out()
  tab.visit("/?practice=6")
  expect tab.has_text(css(".banner"), "Practice call 6 of 6") and jobs(tab).is_empty()
  press_slowly(tab, ["Skip"])
  expect not tab.is_visible(css(".banner")) and group_sizes(tab) == ["0", "14", "0"]
  expect jobs(tab) == ["Zip"]
}

test "in practice, the prompt's button leads to the debrief, and Back leads out of it" {
  address = "/?practice=1&call=breakdown.car.eight_feet.pavement.riders-4"
  tab = open_tab(address)
  tab.click("Send Mother Goose")
  expect tab.texts(css("dialog h2")) == ["Good call!"] and stored_board(tab) is none
  tab.back()
  expect tab.address() == address
}
