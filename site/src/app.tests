import test_tabs { css, open_tab }

test "the whole fleet is drawn" with test_tabs {
  tab = open_tab("/")
  expect tab.count(css(".side-view")) == 14
}
