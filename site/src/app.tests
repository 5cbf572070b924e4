import test_tabs { css, open_tab }

with test_tabs

test "a first visit shows the example's groups, and its stormy months left empty" {
  tab = open_tab("/")
  expect tab.texts(css(".trail text")) == ["A", "B", "C", "D"]
  expect tab.count(css(".month")) == 36 and tab.count(css(".month.too-few")) == 4
  expect tab.count(css(".too-few rect")) == 0
}
