import test_tabs { css, open_tab }

test "every noun and wonder is drawn" with test_tabs {
  expect open_tab("/").count(css(".figure")) == 31
}
