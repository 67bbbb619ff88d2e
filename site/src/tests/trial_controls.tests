// A field trial's form, what works and what's locked while it runs, and stopping it early.
import shading { vec2 }
import test_tabs { css, wait }
import ../helpers/canvas { drag }
import ../helpers/opening { open_page, paused_laptop }
import ../helpers/readings { by_pattern, expect_tap_like, figures, has_saved, saved, shares, tally }
import ../helpers/steps { choices, hurry_to_result, start_over, start_trial }
import ../helpers/worlds { plan_of, twin_after }
import ../rules/colony { Tally }

with test_tabs

test "the form opens on the usual moths, later on her last choices, and always needs a guess" {
  set_time_limit(120s)
  tab = open_page()
  tab.click("Set up a field trial")
  expect choices(tab) == ["soot", "300", "chalk", "300", "1"]
  expect tab.is_disabled("Start the trial")
  expect tab.texts(css(".batch-fields:first-of-type label:last-child option"))
    == List.filled_by(24, k => (50 + k * 50).with_commas())
  expect tab.texts(css("form > label option")) == List.filled_by(99, k => "{k + 1}")
  tab.click("Cancel")

  start_trial(tab, chosen: plan_of((:clay, 1200), (:bark, 50), 99), guess: "Bark moths are safer")
  expect tab.is_visible("1,200 clay against 50 bark, luck 99")
  if each(true, false) { tab.click("Stop") } else { tab.reload() }
  tab.click("Set up a field trial")
  expect choices(tab) == ["clay", "1200", "bark", "50", "99"]
  expect tab.count(css("input:checked")) == 0 and tab.is_disabled("Start the trial")
}

test "it won't start with one pattern twice, or with a guess about other moths" {
  tab = open_page()
  tab.click("Set up a field trial")
  tab.click("Chalk moths are safer")
  expect tab.is_enabled("Start the trial")

  tab.type("Second pattern", "soot")
  expect tab.is_visible("Choose two different patterns.") and tab.is_disabled("Start the trial")
  tab.type("Second pattern", "clay")
  expect tab.count(css("input:checked")) == 0 and tab.is_disabled("Start the trial")
}

test "a trial starts at normal speed, and the caption and the notebook are its own" {
  set_time_limit(120s)
  tab = open_page()
  tab.click("Fast forward")
  wait(2s)
  start_trial(tab, chosen: plan_of((:lichen, 400), (:clay, 200), 3))
  wait(200ms)
  expect tab.is_visible("Trial, dusk") and tab.attribute("Fast forward", "aria-pressed") == "false"
  expect tab.is_disabled("Set up a field trial") and tab.count(css("aside polygon")) == 0
  expect tally(tab) == Tally { flying: 600, released: 600 }
  expect by_pattern(tab, :alive) == ["0", "0", "400", "0", "0", "200"]
  expect tab.texts(css(".hunter .number")) == List.filled(6, "0")
  expect tab.count(css(".catches .wings")) == 0

  wait(25500ms)
  expect tab.is_visible("Trial, night") and tally(tab) == Tally { resting: 600, released: 600 }

  tab.click("Fast forward")
  wait(3s)
  tab.click("Pause")
  paused = figures(tab)
  expect tab.is_visible("Trial, daytime") and tally(tab).eaten != 0
  wait(5s)
  expect figures(tab) == paused

  tab.click("Stop")
  expect tab.attribute("Fast forward", "aria-pressed") == "true"
  wait(200ms)
  expect tab.is_visible("Day 1, daytime") and tally(tab).released == 2400
}

test "a tap just before Stop belongs to the trial, and leaves a paused colony as it was" {
  set_time_limit(120s)
  tab = open_page()
  tab.click("Pause")
  before = figures(tab)
  start_trial(tab)
  tab.click("Pause")
  tab.press("t")
  tab.click("Stop")
  expect figures(tab) == before and tab.attribute("Pause", "aria-pressed") == "true"
}

test "a reload or Start over ends a trial, even one that has had no frame yet" {
  set_time_limit(120s)
  tab = open_page()
  start_trial(tab)
  wait(each(0s, 1s))
  if each(true, false) { tab.reload() } else { start_over(tab) }

  wait(300ms)
  expect tab.is_visible("Day 1, daytime") and tab.count(css(".trial-card")) == 0
  expect tally(tab) == Tally { resting: 2400, released: 2400 }
}

test "in a trial, the paints, the bucket, Undo and their keys do nothing" {
  set_time_limit(240s)
  tab = open_page()
  at_first = shares(tab)
  tab.click("Clay")
  drag(tab, [vec2(100, 200), vec2(100, 900)])
  painting = saved(tab)
  start_trial(tab)
  tools = [
    "Wash",
    "Stripes",
    "Lichen",
    "Soot",
    "Chalk",
    "Clay",
    "Move",
    "Undo",
    "Coat the whole trunk",
  ]
  for label in tools { expect tab.is_disabled(label) }

  drag(tab, [vec2(300, 500), vec2(900, 500)])
  for keys in ["3", "m", "shift+d", "ctrl+z"] { tab.press(keys) }
  expect has_saved(tab, painting) and tab.count(css(".cross")) == 0
  tab.press("d")
  expect tab.count(css(".cross")) == 1

  tab.click("Stop")
  for label in tools { expect tab.is_enabled(label) }
  expect has_saved(tab, painting) and tab.attribute("Clay", "aria-pressed") == "true"
  tab.click("Undo")
  expect shares(tab) == at_first and tab.is_disabled("Undo")
}

// The view stays where a trial left it, so a tap on the colony shows how far it has moved.
test "in a trial, the view zooms, and a drag moves it" {
  set_time_limit(240s)
  tab = open_page()
  tab.click("Pause")
  start_trial(tab)
  tab.click("Zoom in")
  drag(tab, [vec2(540, 300), vec2(540, 700)])
  tab.click("Stop")
  expect_tap_like(tab, twin_after(0), vec2(540, 300))
}

test "a trial can be set up, started and stopped with only the keys" {
  set_time_limit(120s)
  tab = open_page()
  _ = tab.bounding_box(css("aside"))  // This takes a real browser, whose fields hear the arrows.
  tab.press_in("Set up a field trial", "enter")
  expect tab.is_focused("First pattern")
  for keys in [
    "up", "tab", "down", "tab", "down", "tab", "up", "tab", "down", "tab", "space", "enter",
  ] {
    tab.press(keys)
  }

  expect tab.is_visible("350 lichen against 250 clay, luck 2")
  tab.press_in("Stop", "enter")
  tab.press("p")
  expect tab.count(css(".trial-card")) == 0 and tab.attribute("Pause", "aria-pressed") == "true"
}

test "Cancel forgets what was on the form, and Start over keeps the last trial's choices" {
  set_time_limit(240s)
  tab = open_page(setup: paused_laptop)
  tab.click("Set up a field trial")
  tab.type("First pattern", "clay")
  tab.type("Luck number", "40")
  tab.click("Cancel")
  tab.click("Set up a field trial")
  expect choices(tab) == ["soot", "300", "chalk", "300", "1"]
  tab.click("Cancel")

  start_trial(tab, chosen: plan_of((:lichen, 50), (:chalk, 300), 7))
  hurry_to_result(tab)
  expect tab.texts(css(".result h2, .score small")) == [
    "Lichen moths are safer",
    "50 released, 26 eaten, 24 surviving",
    "300 released, 227 eaten, 73 surviving",
  ]

  tab.click("Try again")
  tab.click("Stop")
  start_over(tab)
  tab.click("Set up a field trial")
  expect choices(tab) == ["lichen", "50", "chalk", "300", "8"]
  expect tab.count(css("input:checked")) == 0
}
