import test_tabs { css, open_tab, wait }

test "there are oranges on the tray" with test_tabs {
  tab = open_tab("/")
  tab.resize(800, 600)
  wait(100ms)
  color = tab.color_at(css("#heap"), 400.0, 330.0)
  expect color.r > 180 and color.b < 120
}
