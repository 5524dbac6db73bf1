import test_tabs { css, open_tab }

test "two people sit upright beneath the film's first shot" with test_tabs {
  tab = open_tab("/")
  expect tab.count(css(".picture")) == 1 and tab.count(css(".posture-upright.hand-lap")) == 2
}
