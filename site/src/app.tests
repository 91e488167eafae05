import test_tabs { css, open_tab }

test "the town starts with a few things built" with test_tabs {
  expect open_tab("/").count(css(".scene")) == 6
}
