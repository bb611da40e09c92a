// What the board does when it can't be saved.
import random
import test_tabs { BrowserTab, css, open_tab, wait }
import ../testing/pressing { hold, number_field, press_slowly, send, with_zip_out }
import ../testing/reading { jobs, on_hold }
import ../testing/samples { basement, dead_battery, motorhome, refusal, unsaved_warning }
import ../testing/storing { plant_board, stored_board }

with test_tabs

const overtaken = "Another tab has changed the board. Note what's here, and reload."

// These give the answers by hand, since loading an address would lose what isn't saved.
fn send_on_dead_battery(tab: BrowserTab, name: Text) {
  press_slowly(tab, ["Dead battery", "Open sky", "Pavement", name, "Send {name}"])
}

fn answer_for_motorhome(tab: BrowserTab) {
  press_slowly(tab, ["Breakdown or crash", "Motorhome", "Open sky", "Pavement"])
  press_slowly(tab, ["Wheels roll", "2 riders"])
}

test "a tab whose board isn't saved changes nothing more once another tab has saved" {
  set_time_limit(120s)
  (first, second) = (open_tab("/"), open_tab("/?call={motorhome}"))
  first.set_storage_full(true)
  send_on_dead_battery(first, "Zip")
  expect jobs(first) == ["Zip"]
  first.set_storage_full(false)
  press_slowly(second, ["Send Duchess"])

  answer_for_motorhome(first)
  for button in ["Send Duchess", "Zip is back"] {
    first.click(button)
    expect jobs(first) == ["Zip"] and first.address() == "/?call={motorhome}"
    expect first.is_visible(overtaken) and first.is_visible(unsaved_warning)
    wait(10s)
    expect not first.is_visible(overtaken)
  }

  first.reload()
  expect jobs(first) == ["Duchess"] and not first.is_visible(unsaved_warning)
}

test "with one tab, the warning stays until the first change after there's room saves it all" {
  set_time_limit(120s)
  tab = open_tab("/?call={dead_battery}&truck=1")
  tab.set_storage_full(true)
  press_slowly(tab, ["Send Zip"])
  expect tab.is_visible(unsaved_warning) and tab.count(css(".unsaved button")) == 0
  for label in ["Motorhome", "Practice", "Leave practice", "Car", "New call"] {
    press_slowly(tab, [label])
    expect tab.is_visible(unsaved_warning)
  }

  tab.set_storage_full(false)
  wait(1m)
  expect tab.is_visible(unsaved_warning)
  send_on_dead_battery(tab, "Sparky")
  expect not tab.is_visible(unsaved_warning)
  tab.reload()
  expect jobs(tab) == ["Zip", "Sparky"]
}

test "a call that's held with storage full is listed under the warning, and a reload loses it" {
  set_time_limit(120s)
  tab = with_zip_out()
  tab.visit("/?call={basement}")
  tab.set_storage_full(true)
  tab.type(number_field, "555-0101")
  press_slowly(tab, ["Put on hold"])
  expect on_hold(tab) == ["555-0101"] and tab.is_visible(unsaved_warning)

  tab.reload()
  expect jobs(tab) == ["Zip"] and on_hold(tab).is_empty() and not tab.is_visible(unsaved_warning)
}

// Zip is out, and that's saved. Sparky's job has been ended, and that isn't.
fn with_unsaved_line() -> BrowserTab {
  tab = open_tab("/")
  send(tab, "Zip", basement)
  send(tab, "Sparky", dead_battery)
  tab.visit("/?call={basement}")
  tab.set_storage_full(true)
  press_slowly(tab, ["Sparky is back"])
  expect tab.is_visible(unsaved_warning)
  tab
}

test "another tab's save counts even if it wasn't heard of, or has been undone since" {
  set_time_limit(120s)
  tab = with_unsaved_line()
  tab.set_storage_full(false)
  saved = stored_board(tab)
  is_heard = each(false, true)
  plant_board(tab, `{"jobs":[]}`, is_heard: is_heard)
  if is_heard { plant_board(tab, saved) }

  tab.type(number_field, "555-0101")
  press_slowly(tab, ["Put on hold"])
  expect tab.is_visible(overtaken) and tab.is_visible(unsaved_warning) and on_hold(tab).is_empty()
  expect jobs(tab) == ["Zip"] and tab.value(number_field) == "555-0101"
}

test "the warning goes once the unsaved change is undone, even with no room" {
  set_time_limit(120s)
  tab = with_unsaved_line()
  press_slowly(tab, ["Undo"])
  expect jobs(tab) == ["Zip", "Sparky"] and not tab.is_visible(unsaved_warning)
}

test "a press that's refused leaves nothing to save, so it brings no warning" {
  set_time_limit(120s)
  tab = open_tab("/")
  send(tab, "Zip", basement)
  plant_board(tab, each(some(`{"jobs":[]}`), none), is_heard: false)
  tab.set_storage_full(true)
  press_slowly(tab, ["Zip is back"])
  expect tab.is_visible(refusal)
  expect jobs(tab).is_empty() and not tab.is_visible(unsaved_warning)
}

test "a board whose save is damaged under it has the warning, until the next change saves it" {
  set_time_limit(120s)
  tab = open_tab("/")
  send(tab, "Zip", basement)
  plant_board(tab, "damaged")
  expect jobs(tab) == ["Zip"] and tab.is_visible(unsaved_warning)
  expect not open_tab("/").is_visible(unsaved_warning)

  send_on_dead_battery(tab, "Sparky")
  expect not tab.is_visible(unsaved_warning) and jobs(open_tab("/")) == ["Zip", "Sparky"]
}

fn shown_board(tab: BrowserTab) -> List<Text> { tab.texts(css(".board")) }

// Presses any button that changes the board, and returns false if there's none.
fn press_any(tab: BrowserTab, edit dice: random.Rng) -> Bool {
  var buttons = List<Text>()
  for place in [".taken-off footer", ".held li:first-child footer", ".jobs li:last-child footer"] {
    for label in tab.texts(css("{place} button:enabled")) {
      buttons.push(css("{place} button", text: label))
    }
  }

  if tab.count(css(".prompt .primary")) == 1 { buttons.push(css(".prompt .primary")) }
  button = dice.choice(buttons) else return false
  if tab.count(css(".hold")) == 1 { tab.type(number_field, "555-0103") }
  tab.click(button)
  true
}

// A third tab only watches, so it shows what's saved. The moves come from a few seeds, since a
// session takes some seconds.
test "however two tabs take turns as storage fills and empties, neither looks saved when it isn't" {
  set_time_limit(120s)
  var dice = random.new(each(0..6))
  witness = open_tab("/")
  send(witness, "Zip", basement)
  send(witness, "Duchess", motorhome)
  hold(witness, "555-0101", basement)
  tabs = [open_tab("/?call={basement}"), open_tab("/?call={motorhome}")]

  var is_overtaken = [false, false]
  for _ in 0..16 {
    (mine, is_full) = (dice.below(2), dice.below(3) == 0)
    (tab, other) = (tabs[mine], 1 - mine)
    tab.set_storage_full(is_full)
    before = (shown_board(tab), tab.address(), shown_board(witness))
    if not press_any(tab, edit dice) { continue }

    expect tab.is_visible(overtaken) == is_overtaken[mine]
    if is_overtaken[mine] {
      expect (shown_board(tab), tab.address(), shown_board(witness)) == before
      expect tab.is_visible(unsaved_warning)
      if dice.below(2) == 0 {
        tab.reload()
        is_overtaken[mine] = false
      }
    } else {
      expect shown_board(tab) != before.0
      expect is_full or shown_board(tab) == shown_board(witness)
      if shown_board(witness) != before.2 and tabs[other].is_visible(unsaved_warning) {
        is_overtaken[other] = true
      }
    }

    wait(10s)
    for i, each_tab in tabs {
      is_saved = not is_overtaken[i] and shown_board(each_tab) == shown_board(witness)
      expect each_tab.is_visible(unsaved_warning) == not is_saved
    }
  }
}
