// Helpers that read and plant the saved board. To plant a Board, pass `json.encode(board)`.
import test_tabs { BrowserTab, open_blank_tab }

pub fn stored_board(tab: BrowserTab) -> Text? { tab.stored(:local, "board") }

// The tab takes this for another tab's save, unless it hasn't heard of it yet.
pub fn plant_board(tab: BrowserTab, saved: Str?, is_heard: Bool = true) {
  tab.store(:local, "board", saved, is_heard: is_heard)
}

pub fn open_with_board(address: Str, saved: Str?, browser: Str = "tab") -> BrowserTab {
  tab = open_blank_tab(browser: browser)
  plant_board(tab, saved)
  tab.visit(address)
  tab
}
