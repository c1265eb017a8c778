import test_tabs { open_tab, role }

test "cloth is painted over the paper" with test_tabs {
  tab = open_tab("/")
  expect tab.color_at(role(:img, "Shower"), 560.0, 200.0).b == 230
  expect tab.color_at(role(:img, "Theater"), 300.0, 100.0).b < 100
}
