// Helpers that read the page back.
import test_tabs { BrowserTab, css, wait }
import ./rules/helpers { named }

pub fn pick(tab: BrowserTab, labels: [Text]) {
  for label in labels { tab.click(label) }
}

pub fn group_sizes(tab: BrowserTab) -> List<Text> { tab.texts(css(".group h2 b")) }

pub fn certain(tab: BrowserTab) -> List<Text> { tab.texts(css(".group.is-will_work h3")) }

pub fn maybes(tab: BrowserTab) -> List<Text> { tab.texts(css(".group.is-might_work h3")) }

pub fn excluded(tab: BrowserTab) -> List<Text> { tab.texts(css(".group.is-ruled_out h3")) }

pub fn reasons_on(tab: BrowserTab, number: Int) -> List<Text> {
  tab.texts(css("#truck-{number} .reasons p"))
}

// A person pauses between presses, so the page doesn't take any two for a double click.
pub fn press_slowly(tab: BrowserTab, labels: [Text]) {
  for label in labels {
    tab.click(label)
    wait(1s)
  }
}

pub fn send(tab: BrowserTab, name: Str, call: Str) {
  tab.visit("/?call={call}&truck={named(name).number}")
  press_slowly(tab, [css(".details button", text: "Send {name}")])
}

pub fn jobs(tab: BrowserTab) -> List<Text> { tab.texts(css(".jobs h3")) }

pub fn hold(tab: BrowserTab, number: Str, call: Str) {
  tab.visit("/?call={call}")
  tab.type("Number to call back", number)
  press_slowly(tab, ["Put on hold"])
}

pub fn on_hold(tab: BrowserTab) -> List<Text> { tab.texts(css(".held h3")) }

pub fn line(tab: BrowserTab) -> List<Text> { tab.texts(css(".taken-off [role=status]")) }
