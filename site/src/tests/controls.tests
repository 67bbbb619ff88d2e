// The clock and its buttons, the caption, and the keyboard's shortcuts.
import test_tabs { BrowserTab, becomes_true, css, wait }
import ../helpers/opening { Setup, open_page, paused_laptop }
import ../helpers/readings { tally }
import ../helpers/steps { start_over, start_trial }
import ../rules/colony { Tally }

with test_tabs

test "pausing stops the day, fast forward hurries it, and starting over brings back the first" {
  set_time_limit(120s)
  tab = open_page(setup: Setup { first_wait: none })
  tab.click("Pause")
  wait(30s)
  expect tab.is_visible("Day 1, daytime")

  tab.click("Fast forward")
  wait(11s)
  expect tab.is_visible("Day 2, dawn")

  start_over(tab)
  wait(500ms)
  expect tab.is_visible("Day 1, daytime")
  expect tally(tab) == Tally { resting: 2400, released: 2400 }
}

test "keys choose a paint, tap the trunk and open the help" {
  tab = open_page(setup: Setup { frame_rate: none, first_wait: none })
  tab.press("3")
  expect tab.attribute("Lichen", "aria-pressed") == "true"

  tab.press("t")
  wait(300ms)
  flying = tally(tab).flying
  expect flying > 50 and tab.is_visible("{flying} moths!")

  tab.press("?")
  expect tab.has_text(css("dialog"), "soot against chalk on a sooty trunk")
  expect tab.has_text(css("dialog"), "900 lichen against 100 clay on bare bark, and then the other")
  expect tab.has_text(css("dialog"), "To rescue a moth, choose Move and hold still on it.")
  expect tab.has_text(css("dialog"), "press C to pick it up, carry it with W, A, S and D")
  tab.click("Back to the tree")
}

test "a key that's held down turns its button on, and leaves it on" {
  (letter, button) = each(("p", "Pause"), ("f", "Fast forward"))
  tab = open_page()
  tab.key_down(letter)
  for _ in 0..3 {
    tab.key_repeat(letter)
    expect tab.attribute(button, "aria-pressed") == "true"
  }
}

fn caption(tab: BrowserTab) -> Text { tab.texts(css("main > header p")).join("") }

test "a bird's eyes carry over to a trial and back, and Start over keeps them and the tools" {
  set_time_limit(120s)
  (robin, nuthatch) = (css(".hunter", showing: "Robin"), css(".hunter", showing: "Nuthatch"))
  tab = open_page(setup: paused_laptop)
  tab.click(robin)
  start_trial(tab)
  wait(300ms)
  expect caption(tab).starts_with("The robin can only make out the ringed moths.")

  tab.click(nuthatch)
  tab.click("Stop")
  wait(300ms)
  expect caption(tab).starts_with("The nuthatch can only make out the ringed moths.")
  tab.click(nuthatch)
  expect caption(tab) == "2,400 moths are hiding on this tree. Tap it and see!"

  chosen: List<Text> = ["Clay", "Fat brush", robin]
  for button in chosen { tab.click(button) }
  start_over(tab)
  wait(300ms)
  for button in chosen { expect tab.attribute(button, "aria-pressed") == "true" }
  expect tab.attribute("Pause", "aria-pressed") == "false"
}

test "the world doesn't run while the tab is hidden, or catch up afterward" {
  set_time_limit(120s)
  tab = open_page(setup: paused_laptop)
  tab.press("p")
  wait(1s)
  tab.hide()
  wait(1m)
  tab.show()
  wait(300ms)
  expect tab.is_visible("Day 1, daytime") and tally(tab).eaten < 5
}

test "after the first tap, the caption tells of each part of the day" {
  set_time_limit(120s)
  tab = open_page(setup: paused_laptop)
  tab.press("t")
  tab.press("f")
  wait(300ms)
  for (time, story) in [
    ("Day 1, daytime", "Drag to paint the bark. Which moths will the birds see now?"),
    ("Day 1, dusk", "Each moth lands on five spots, and goes back to the one that hides it best."),
    ("Day 1, night", "The moths line up with the grain, and keep very still."),
    ("Day 2, dawn", "The birds wake, and look for the pattern that they caught last."),
  ] {
    expect becomes_true(6s, () => tab.is_visible(time))
    expect caption(tab) == story
  }
}
