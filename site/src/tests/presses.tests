// What becomes of a press on the tree when another finger comes or goes.
import test_tabs { BrowserTab, css, wait }
import ../helpers/opening { Setup, open_page, paused_laptop }
import ../helpers/readings { flying, has_saved, saved }

with test_tabs

const touch_screen = Setup { ..paused_laptop, has_touch: true }

test "a second finger ends the stroke for good, and neither finger is a tap" {
  set_time_limit(120s)
  tab = open_page(setup: touch_screen)
  tab.finger_down(css("canvas"), 300.0, 200.0)
  tab.finger_move(css("canvas"), 400.0, 200.0)
  painting = saved(tab)

  tab.finger_down(css("canvas"), 600.0, 400.0, finger: 2)
  tab.finger_up(finger: 2)
  tab.finger_move(css("canvas"), 400.0, 500.0)
  tab.finger_up()
  expect has_saved(tab, painting) and tab.count(css(".found")) == 0
}

// Finger 2 comes down while finger 1 carries a moth, so it's ignored, and it stays down.
fn leave_an_ignored_finger_down(tab: BrowserTab) {
  box = tab.bounding_box(css("canvas"))
  tab.press("m")
  tab.finger_down(css("canvas"), box.width / 2.0, box.height / 2.0)
  wait(600ms)
  expect flying(tab) == 1
  tab.finger_down(css("canvas"), 600.0, 400.0, finger: 2)
  tab.finger_up()
}

test "a finger that was ignored can lift without ending another finger's stroke" {
  set_time_limit(120s)
  tab = open_page(setup: touch_screen)
  leave_an_ignored_finger_down(tab)
  tab.press("4")
  tab.finger_down(css("canvas"), 300.0, 200.0)
  tab.finger_move(css("canvas"), 400.0, 200.0)
  painting = saved(tab)

  tab.finger_up(finger: 2)
  tab.finger_move(css("canvas"), 400.0, 500.0)
  expect not has_saved(tab, painting) and tab.count(css(".found")) == 0
}
