// Clicks that were meant for something else, and mustn't tap the tree.
import test_tabs { BrowserTab, css, open_blank_tab, role, wait }
import ./judging { hurry_to_result }
import ./looking { open_page }
import ./trying { start_trial }

with test_tabs

type Pointer = mouse | finger

// In pixels from the window's corner, so that a second press lands on whatever is there by then.
data Point { x: F64, y: F64 }

fn middle_of(tab: BrowserTab, target: Str) -> Point {
  box = tab.bounding_box(target)
  Point { x: (box.x + box.width / 2.0).round(), y: (box.y + box.height / 2.0).round() }
}

fn press_at(tab: BrowserTab, at: Point, pointer: Pointer = :mouse, held_for: Duration = 0s) {
  top = if tab.count(css("dialog")) == 0 { css("html") } else { css("dialog") }
  box = tab.bounding_box(top)
  if pointer == :finger {
    tab.finger_down(top, at.x - box.x, at.y - box.y)
  } else {
    tab.point_at(top, at.x - box.x, at.y - box.y)
    tab.pointer_down()
  }

  wait(held_for)
  if pointer == :finger { tab.finger_up() } else { tab.pointer_up() }
}

fn press_twice(tab: BrowserTab, at: Point, pointer: Pointer = :mouse, gap: Duration = 150ms) {
  press_at(tab, at, pointer: pointer)
  wait(gap)
  press_at(tab, at, pointer: pointer)
}

fn open_paused(width: Int = 1280, height: Int = 800) -> BrowserTab {
  tab = open_blank_tab()
  tab.add_touch_screen()
  tab.resize(width, height)
  tab.visit("/")
  tab.set_frame_rate(10)
  tab.press("p")
  wait(300ms)
  tab
}

// The caption says this only until the first tap, even if that finds nothing.
const untapped = "2,400 moths are hiding on this tree. Tap it and see!"

fn expect_no_tap(tab: BrowserTab) {
  wait(300ms)
  expect tab.count(css(".found")) == 0 and tab.count(css("dialog")) == 0
  expect tab.attribute("Pause", "aria-pressed") == "true" and tab.is_visible(untapped)
}

fn expect_one_tap(tab: BrowserTab) {
  wait(300ms)
  flying = tab.texts(css(".sum dd"))[1]
  expect tab.texts(css(".found")) == ["{flying} moths!"]
  expect tab.attribute("Pause", "aria-pressed") == "false"
}

test "double clicks on Back to the tree, Back to the colony and Stop disturb no moth" {
  set_time_limit(480s)
  tab = open_paused()
  start_trial(tab)
  tab.press("f")
  wait(8s)
  tab.press("f")
  expect tab.is_visible("Trial, daytime")
  tab.click("Help")
  wait(600ms)
  press_twice(tab, middle_of(tab, "Back to the tree"))
  wait(300ms)
  expect tab.count(css(".found")) == 0

  hurry_to_result(tab)
  expect tab.texts(css(".result h2, .score small")) == [
    "Too close to call",
    "300 released, 186 eaten, 114 surviving",
    "300 released, 184 eaten, 116 surviving",
  ]
  press_twice(tab, middle_of(tab, "Back to the colony"))
  expect_no_tap(tab)

  start_trial(tab)
  wait(600ms)
  press_twice(tab, middle_of(tab, "Stop"))
  expect_no_tap(tab)
}

test "on a phone, two taps on Cancel leave the colony paused" {
  set_time_limit(120s)
  tab = open_paused(width: 390, height: 780)
  tab.tap("Start over")
  wait(600ms)
  press_twice(tab, middle_of(tab, "Cancel"), pointer: :finger, gap: 200ms)
  expect_no_tap(tab)
}

test "a double click on the shade around Help only closes it" {
  set_time_limit(120s)
  tab = open_paused()
  tab.press("?")
  press_twice(tab, Point { x: 250.0, y: 400.0 })
  expect_no_tap(tab)
}

test "a right click on the trunk is no tap" {
  tab = open_page()
  tab.press("p")
  tab.right_click(css("canvas"))
  expect_no_tap(tab)
}

test "after Back to the tree, a later click there is a tap, and so is a quick one 100 pixels away" {
  set_time_limit(240s)
  (gap, aside) = each((600ms, 0.0), (200ms, 100.0))
  tab = open_paused()
  tab.press("?")
  at = middle_of(tab, "Back to the tree")
  press_at(tab, at)
  wait(gap)
  press_at(tab, Point { ..at, y: at.y - aside })
  expect_one_tap(tab)
}
