import test_tabs { css, open_tab }

test "each phrase is sketched" with test_tabs {
  tab = open_tab("/")
  tab.type("Words", "giant duck, house")
  expect tab.count(css(".sketch")) == 2
}
