import test_tabs { css, open_tab }

with test_tabs

test "each running channel shows its units" {
  tab = open_tab("/")
  expect tab.texts(css(".units")).join(" ") == "6 3 3 3 2 1 5 1 5 1"
}
