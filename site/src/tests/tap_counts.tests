// The count that a tap shows, and how a flurry of taps gets just one.
import test_tabs { css, wait }
import ../helpers/canvas { tap_pixel }
import ../helpers/opening { open_page }
import ../helpers/readings { expect_count_of_all_that_fly }

with test_tabs

test "a double click says how many moths were there" {
  set_time_limit(120s)
  tab = open_page()
  tab.double_click(css("canvas"))
  expect_count_of_all_that_fly(tab)
}

test "holding T down says how many moths were there" {
  tab = open_page()
  tab.key_down("t")
  wait(600ms)
  tab.key_repeat("t")
  expect_count_of_all_that_fly(tab)
}

test "any flurry of taps on about one place shows the count of all that it put up" {
  set_time_limit(240s)
  (taps, gap, wobble) = each((2, 400ms, 3.0), (3, 150ms, 0.0), (6, 100ms, 15.0))
  tab = open_page()
  for k in 0..taps {
    if k > 0 { wait(gap) }
    tap_pixel(tab, 400.0 + F64(k % 2) * wobble, 300.0)
  }

  expect_count_of_all_that_fly(tab)
}

test "a quick tap somewhere else, or a later one on the same place, has a count of its own" {
  set_time_limit(120s)
  tab = open_page()
  tap_pixel(tab, 5.0, 300.0)
  tap_pixel(tab, 400.0, 300.0)
  expect_count_of_all_that_fly(tab)

  wait(300ms)
  tap_pixel(tab, 400.0, 300.0)
  wait(200ms)
  expect tab.texts(css(".found")) == ["None here"]
}

test "a tap ends a pause, so that the moths are seen to fly" {
  tab = open_page()
  tab.press("p")
  tab.press("t")
  expect_count_of_all_that_fly(tab)
  expect tab.attribute("Pause", "aria-pressed") == "false"
}
