// Helpers that work the page, as a dispatcher would.
import test_tabs { BrowserTab, css, open_tab, wait }
import ../rules/helpers { named }
import ./samples { basement }

pub const number_field = "Number to call back"

// Every card has a "Reopen", so one is picked by its list and its place there, counting from 1.
pub fn reopen_job(place: Int) -> Text { reopen_in(".jobs", place) }

pub fn reopen_held(place: Int) -> Text { reopen_in(".held", place) }

fn reopen_in(list: Str, place: Int) -> Text {
  css("{list} li:nth-child({place}) button", text: "Reopen")
}

pub fn pick(tab: BrowserTab, labels: [Text]) {
  for label in labels { tab.click(label) }
}

// A person pauses between presses, so the page doesn't take any two for a double click.
pub fn press_slowly(tab: BrowserTab, labels: [Text]) {
  for label in labels {
    tab.click(label)
    wait(1s)
  }
}

pub fn send(tab: BrowserTab, name: Str, call: Str) {
  tab.visit("/?call={call}&truck={named(name).number}")
  press_slowly(tab, [css(".details button", text: "Send {name}")])
}

pub fn hold(tab: BrowserTab, number: Str, call: Str) {
  tab.visit("/?call={call}")
  tab.type(number_field, number)
  press_slowly(tab, ["Put on hold"])
}

// Zip is out at a basement, so the next caller from one has to wait.
pub fn with_zip_out() -> BrowserTab {
  tab = open_tab("/?call={basement}&truck=1")
  press_slowly(tab, ["Send Zip"])
  tab
}

// Zip is back from a basement, and these callers are waiting for it.
pub fn with_zip_back(numbers: [Text]) -> BrowserTab {
  tab = with_zip_out()
  for number in numbers { hold(tab, number, basement) }
  press_slowly(tab, ["Zip is back"])
  tab
}
