import test_tabs { css, open_tab }

test "the gallery hangs each sample beside the real dog" with test_tabs {
  tab = open_tab("/")
  expect tab.count(css(".frame")) == 5 and tab.count(css(".flesh")) == 5
}
