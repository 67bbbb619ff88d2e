import test_tabs { BrowserTab, TestColor, css, open_blank_tab, wait }

with test_tabs

test "the trunk is drawn with its paints, in front of the forest" {
  set_time_limit(120s)
  tab = open_blank_tab()
  tab.add_gpu()
  tab.resize(400, 250)
  tab.visit("/")
  wait(50ms)
  sky = tab.color_at(css("canvas"), 360.0, 125.0)
  soot = tab.color_at(css("canvas"), 290.0, 220.0)
  lichen = tab.color_at(css("canvas"), 110.0, 40.0)
  expect sky.g > 200 and soot.g < 80 and lichen.g > lichen.r + 10
}
