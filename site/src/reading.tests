// Helpers that read the page back.
import test_tabs { BrowserTab, css }

pub fn pick(tab: BrowserTab, labels: [Text]) {
  for label in labels { tab.click(label) }
}

pub fn group_sizes(tab: BrowserTab) -> List<Text> { tab.texts(css(".group h2 b")) }

pub fn certain(tab: BrowserTab) -> List<Text> { tab.texts(css(".group.is-will_work h3")) }

pub fn maybes(tab: BrowserTab) -> List<Text> { tab.texts(css(".group.is-might_work h3")) }

pub fn excluded(tab: BrowserTab) -> List<Text> { tab.texts(css(".group.is-ruled_out h3")) }

pub fn reasons_on(tab: BrowserTab, number: Int) -> List<Text> {
  tab.texts(css("#truck-{number} .reasons p"))
}
