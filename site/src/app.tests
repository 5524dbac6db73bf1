import test_tabs { css, open_tab }

test "every shot of the film is drawn" with test_tabs {
  tab = open_tab("/")
  expect tab.count(css("figure svg")) == 20
}
