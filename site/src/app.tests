import test_tabs { css, open_tab }

test "the page opens with cloth hanging on it" with test_tabs {
  tab = open_tab("/")
  expect tab.color_at(css("canvas"), 300.0, 300.0).a == 255
  expect tab.color_at(css("canvas"), 900.0, 300.0).a == 0
}
