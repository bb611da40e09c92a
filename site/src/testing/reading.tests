// Helpers that read the page back, and change nothing.
import test_tabs { BrowserTab, css }

pub fn group_sizes(tab: BrowserTab) -> List<Text> { tab.texts(css(".group h2 b")) }

pub fn certain(tab: BrowserTab) -> List<Text> { tab.texts(css(".group.is-will_work h3")) }

pub fn maybes(tab: BrowserTab) -> List<Text> { tab.texts(css(".group.is-might_work h3")) }

pub fn excluded(tab: BrowserTab) -> List<Text> { tab.texts(css(".group.is-ruled_out h3")) }

pub fn reasons_on(tab: BrowserTab, number: Int) -> List<Text> {
  tab.texts(css("#truck-{number} .reasons p"))
}

pub fn jobs(tab: BrowserTab) -> List<Text> { tab.texts(css(".jobs h3")) }

pub fn on_hold(tab: BrowserTab) -> List<Text> { tab.texts(css(".held h3")) }

pub fn ready_to_send(tab: BrowserTab) -> List<Text> { tab.texts(css(".held .primary")) }

pub fn line(tab: BrowserTab) -> List<Text> { tab.texts(css(".taken-off [role=status]")) }
