import test_tabs { css, open_tab, wait }

test "the instrument stands on its table" with test_tabs {
  tab = open_tab("/")
  wait(100ms)
  scale = tab.bounding_box(css(".scene")).width / 960.0
  rod = tab.color_at(css(".scene"), 596.0 * scale, 320.0 * scale)
  expect (rod.r, rod.g, rod.b) == (0xc5, 0xce, 0xd4)
}
