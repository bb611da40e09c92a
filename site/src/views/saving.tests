// What the board does when it can't be saved.
import test_tabs { BrowserTab, css, open_tab, wait }
import ../reading { jobs, press_slowly }

with test_tabs

const dead_battery = "battery.open_sky.pavement"
const motorhome = "breakdown.motorhome.open_sky.pavement.rolling.riders-2"
const warning = "The board isn't saved on this device."
const overtaken = "Another tab has changed the board. Note what's here, and reload."

// These give the answers by hand, since loading an address would lose what isn't saved.
fn send_on_dead_battery(tab: BrowserTab, name: Text) {
  press_slowly(tab, ["Dead battery", "Open sky", "Pavement", name, "Send {name}"])
}

fn answer_for_motorhome(tab: BrowserTab) {
  press_slowly(tab, ["Breakdown or crash", "Motorhome", "Open sky", "Pavement"])
  press_slowly(tab, ["Wheels roll", "2 riders"])
}

test "a tab whose board isn't saved changes nothing more once another tab has saved" {
  set_time_limit(120s)
  (first, second) = (open_tab("/"), open_tab("/?call={motorhome}"))
  first.set_storage_full(true)
  send_on_dead_battery(first, "Zip")
  expect jobs(first) == ["Zip"]
  first.set_storage_full(false)
  press_slowly(second, ["Send Duchess"])

  answer_for_motorhome(first)
  for button in ["Send Duchess", "Zip is back"] {
    first.click(button)
    expect jobs(first) == ["Zip"] and first.address() == "/?call={motorhome}"
    expect first.is_visible(overtaken) and first.is_visible(warning)
    wait(10s)
    expect not first.is_visible(overtaken)
  }

  first.reload()
  expect jobs(first) == ["Duchess"] and not first.is_visible(warning)
}

test "with one tab, the warning stays until the first change after there's room saves it all" {
  set_time_limit(120s)
  tab = open_tab("/?call={dead_battery}&truck=1")
  tab.set_storage_full(true)
  press_slowly(tab, ["Send Zip"])
  expect tab.is_visible(warning) and tab.count(css(".unsaved button")) == 0
  for label in ["Motorhome", "Practice", "Leave practice", "Car", "New call"] {
    press_slowly(tab, [label])
    expect tab.is_visible(warning)
  }

  tab.set_storage_full(false)
  wait(1m)
  expect tab.is_visible(warning)
  send_on_dead_battery(tab, "Sparky")
  expect not tab.is_visible(warning)
  tab.reload()
  expect jobs(tab) == ["Zip", "Sparky"]
}
