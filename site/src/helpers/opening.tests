// Opening the page in a test's tab.
import test_tabs { BrowserTab, open_blank_tab, open_tab, wait }

pub fn open_world() -> BrowserTab {
  tab = open_blank_tab()
  tab.add_gpu()
  tab.resize(1060, 560)
  tab.set_gpu_drawing(false)
  tab.visit("/")
  tab.set_frame_rate(10)
  tab
}

// With no GPU, which is much quicker.
pub fn open_page() -> BrowserTab {
  tab = open_tab("/")
  tab.set_frame_rate(10)
  wait(300ms)
  tab
}
