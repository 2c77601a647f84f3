import test_tabs { css, open_tab }

with test_tabs

test "the store has a sign on every shelf" {
  tab = open_tab("/")
  expect tab.count(css(".shelf-sign")) == 12
  expect tab.count(css(".shelf-sign", text: "Candy")) == 2
}
