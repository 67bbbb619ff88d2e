// What the page says after a tap. None of these tests needs the picture.
import test_tabs { BrowserTab, css, open_tab, wait }

with test_tabs

fn open_page() -> BrowserTab {
  tab = open_tab("/")
  tab.set_frame_rate(10)
  wait(300ms)
  tab
}

// No bird has pecked yet, so only the tap can have put moths in the air.
fn expect_count_of_all_that_fly(tab: BrowserTab) {
  wait(300ms)
  flying = tab.texts(css(".sum dd"))[1]
  expect tab.texts(css(".found")) == ["{flying} moths!"]
}

test "a double click says how many moths were there" {
  set_time_limit(120s)
  tab = open_page()
  tab.double_click(css("canvas"))
  expect_count_of_all_that_fly(tab)
}

test "holding T down says how many moths were there" {
  tab = open_page()
  tab.key_down("t")
  wait(600ms)
  tab.key_repeat("t")
  expect_count_of_all_that_fly(tab)
}
