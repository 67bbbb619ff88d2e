// Opening the page in a test's tab.
import test_tabs { BrowserTab, open_blank_tab, wait }
import ../app  // This tells `stet test` that these tests reach the page and its parts.

// Every frame has to run, so a test is much quicker with few of them, and with no GPU. A `size` or
// a `frame_rate` of none is the browser's own.
pub data Setup {
  size: (Int, Int)? = none,
  has_touch: Bool = false,
  has_gpu: Bool = false,
  frame_rate: Int? = 10,
  is_paused: Bool = false,
  first_wait: Duration? = 300ms,
}

// Nothing is drawn until the test calls `draw`.
pub const with_picture = Setup { size: (1060, 560), has_gpu: true, first_wait: none }

pub const phone = Setup { size: (390, 780), has_touch: true }

// No bird has made a catch yet.
pub const paused_laptop = Setup { size: (1280, 760), is_paused: true }

pub fn open_page(setup: Setup = Setup {}) -> BrowserTab {
  tab = open_blank_tab()
  if setup.has_touch { tab.add_touch_screen() }
  if setup.size is some((width, height)) { tab.resize(width, height) }
  if setup.has_gpu {
    tab.add_gpu()
    tab.set_gpu_drawing(false)
  }

  tab.visit("/")
  if setup.frame_rate is some(rate) { tab.set_frame_rate(rate) }
  if setup.is_paused { tab.press("p") }
  if setup.first_wait is some(time) { wait(time) }
  tab
}
