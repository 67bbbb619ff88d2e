// The buttons that run the clock, and the keyboard's shortcuts.
import test_tabs { css, wait }
import ../helpers/opening { Setup, open_page }
import ../helpers/readings { tally }
import ../helpers/steps { start_over }
import ../rules/colony { Tally }

with test_tabs

test "pausing stops the day, fast forward hurries it, and starting over brings back the first" {
  set_time_limit(120s)
  tab = open_page(setup: Setup { first_wait: none })
  tab.click("Pause")
  wait(30s)
  expect tab.is_visible("Day 1, daytime")

  tab.click("Fast forward")
  wait(11s)
  expect tab.is_visible("Day 2, dawn")

  start_over(tab)
  wait(500ms)
  expect tab.is_visible("Day 1, daytime")
  expect tally(tab) == Tally { resting: 2400, released: 2400 }
}

test "keys choose a paint, tap the trunk and open the help" {
  tab = open_page(setup: Setup { frame_rate: none, first_wait: none })
  tab.press("3")
  expect tab.attribute("Lichen", "aria-pressed") == "true"

  tab.press("t")
  wait(300ms)
  flying = tally(tab).flying
  expect flying > 50 and tab.is_visible("{flying} moths!")

  tab.press("?")
  expect tab.has_text(css("dialog"), "soot against chalk on a sooty trunk")
  expect tab.has_text(css("dialog"), "900 lichen against 100 clay on bare bark, and then the other")
  expect tab.has_text(css("dialog"), "To rescue a moth, choose Move and hold still on it.")
  expect tab.has_text(css("dialog"), "press C to pick it up, carry it with W, A, S and D")
  tab.click("Back to the tree")
}

test "a key that's held down turns its button on, and leaves it on" {
  (letter, button) = each(("p", "Pause"), ("f", "Fast forward"))
  tab = open_page()
  tab.key_down(letter)
  for _ in 0..3 {
    tab.key_repeat(letter)
    expect tab.attribute(button, "aria-pressed") == "true"
  }
}
