// The page in a narrow window, with a touch screen.
import test_tabs { BrowserTab, open_blank_tab, wait }

with test_tabs

fn open_phone() -> BrowserTab {
  tab = open_blank_tab()
  tab.add_touch_screen()
  tab.resize(390, 780)
  tab.visit("/")
  tab.set_frame_rate(10)
  wait(300ms)
  tab
}

test "a phone opens on part of the trunk, and offers to show the rest" {
  set_time_limit(120s)
  tab = open_phone()
  expect tab.is_enabled("Zoom out") and tab.is_enabled("Show all")
}
