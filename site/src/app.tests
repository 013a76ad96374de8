import test_tabs { css, open_tab, wait }

test "the page shows green leaves" with test_tabs {
  tab = open_tab("/")
  tab.set_frame_rate(4)
  wait(1s)
  color = tab.color_at(css(".thicket"), 300.0, 300.0)
  expect color.a == 255 and color.g > color.b
}
