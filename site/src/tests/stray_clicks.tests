// Clicks that were meant for something else, and mustn't tap the tree.
import test_tabs { BoundingBox, BrowserTab, css, role, wait }
import ../helpers/opening { Setup, open_page, paused_laptop }
import ../helpers/readings { expect_count_of_all_that_fly, flying, shares }
import ../helpers/steps { hurry_to_result, start_trial }

with test_tabs

const paused = Setup { size: (1280, 800), has_touch: true, is_paused: true }

type Pointer = mouse | finger

// In pixels from the window's corner, so that a second press lands on whatever is there by then.
data Point { x: F64, y: F64 }

fn middle(box: BoundingBox) -> Point {
  Point { x: (box.x + box.width / 2.0).round(), y: (box.y + box.height / 2.0).round() }
}

fn middle_of(tab: BrowserTab, target: Str) -> Point { middle(tab.bounding_box(target)) }

fn press_at(tab: BrowserTab, at: Point, pointer: Pointer = :mouse, held_for: Duration = 0s) {
  top = if tab.count(css("dialog")) == 0 { css("html") } else { css("dialog") }
  box = tab.bounding_box(top)
  if pointer == :finger {
    tab.finger_down(top, at.x - box.x, at.y - box.y)
  } else {
    tab.point_at(top, at.x - box.x, at.y - box.y)
    tab.pointer_down()
  }

  wait(held_for)
  if pointer == :finger { tab.finger_up() } else { tab.pointer_up() }
}

fn press_twice(tab: BrowserTab, at: Point, pointer: Pointer = :mouse, gap: Duration = 150ms) {
  press_at(tab, at, pointer: pointer)
  wait(gap)
  press_at(tab, at, pointer: pointer)
}

// The caption says this only until the first tap, even if that finds nothing.
const untapped = "2,400 moths are hiding on this tree. Tap it and see!"

fn expect_no_tap(tab: BrowserTab) {
  wait(300ms)
  expect tab.count(css(".found")) == 0 and tab.count(css("dialog")) == 0
  expect tab.attribute("Pause", "aria-pressed") == "true" and tab.is_visible(untapped)
}

fn expect_one_tap(tab: BrowserTab) {
  expect_count_of_all_that_fly(tab)
  expect tab.attribute("Pause", "aria-pressed") == "false"
}

test "double clicks on Back to the tree, Back to the colony and Stop disturb no moth" {
  set_time_limit(480s)
  tab = open_page(setup: paused)
  start_trial(tab)
  tab.press("f")
  wait(8s)
  tab.press("f")
  expect tab.is_visible("Trial, daytime")
  tab.click("Help")
  wait(600ms)
  press_twice(tab, middle_of(tab, "Back to the tree"))
  wait(300ms)
  expect tab.count(css(".found")) == 0

  hurry_to_result(tab)
  expect tab.texts(css(".result h2, .score small")) == [
    "Too close to call",
    "300 released, 186 eaten, 114 surviving",
    "300 released, 184 eaten, 116 surviving",
  ]
  press_twice(tab, middle_of(tab, "Back to the colony"))
  expect_no_tap(tab)

  start_trial(tab)
  wait(600ms)
  press_twice(tab, middle_of(tab, "Stop"))
  expect_no_tap(tab)
}

test "on a phone, two taps on Cancel leave the colony paused" {
  set_time_limit(120s)
  tab = open_page(setup: Setup { ..paused, size: (390, 780) })
  tab.tap("Start over")
  wait(600ms)
  press_twice(tab, middle_of(tab, "Cancel"), pointer: :finger, gap: 200ms)
  expect_no_tap(tab)
}

test "a double click on the shade around Help only closes it" {
  set_time_limit(120s)
  tab = open_page(setup: paused)
  tab.press("?")
  press_twice(tab, Point { x: 250.0, y: 400.0 })
  expect_no_tap(tab)
}

test "a right click on the trunk is no tap" {
  tab = open_page()
  tab.press("p")
  tab.right_click(css("canvas"))
  expect_no_tap(tab)
}

test "after Back to the tree, a later click there is a tap, and so is a quick one 100 pixels away" {
  set_time_limit(240s)
  (gap, aside) = each((600ms, 0.0), (200ms, 100.0))
  tab = open_page(setup: paused)
  tab.press("?")
  at = middle_of(tab, "Back to the tree")
  press_at(tab, at)
  wait(gap)
  press_at(tab, Point { ..at, y: at.y - aside })
  expect_one_tap(tab)
}

test "of three clicks 0.3 seconds apart, the first closes Help, and only the third is a tap" {
  set_time_limit(120s)
  tab = open_page(setup: paused_laptop)
  tab.press("?")
  at = middle_of(tab, "Back to the tree")
  press_twice(tab, at, gap: 300ms)
  expect_no_tap(tab)  // This takes 0.3 seconds.
  press_at(tab, at)
  expect_one_tap(tab)
}

// All that can lie over the tree.
type Cover = help | question | notebook | form | trial | result

// Returns a selector for its buttons.
fn bring_up(tab: BrowserTab, cover: Cover) -> Text {
  if cover is :notebook | :form | :trial | :result { tab.click(role(:button, "Notebook")) }
  if cover is :form | :trial | :result {
    tab.click(css("dialog button", showing: "Set up a field trial"))
    tab.click(role(:radio, "Too close to call"))
  }

  if cover is :trial | :result { tab.click("Start the trial") }
  match cover {
    :help => tab.press("?")
    :question => tab.click(role(:button, "Start over"))
    :result => hurry_to_result(tab)
    else => {}
  }

  wait(600ms)
  match cover {
    :trial | :result => ".trial-card button"
    :notebook => "dialog .close"
    else => "dialog button"
  }
}

test "pressing twice on any button that lies over the tree, or on any shade, gives no count" {
  set_time_limit(480s)
  (cover, pointer) = (Cover.all[each(0..Cover.all.size)], each(Pointer.mouse, Pointer.finger))
  tab = open_page(setup: Setup { ..paused, size: (700, 900) })
  var targets = tab.bounding_boxes(css(bring_up(tab, cover))).map(middle)
  if tab.count(css("dialog")) == 1 { targets.push(Point { x: 40.0, y: 80.0 }) }
  for k, target in targets {
    if k > 0 {
      tab.reload()
      tab.set_frame_rate(10)
      _ = bring_up(tab, cover)
    }

    press_twice(tab, target, pointer: pointer)
    wait(300ms)
    expect tab.count(css(".found")) == 0
  }
}

// Show all is disabled after its first click, and the caption is no button at all. A finger isn't
// tried on the caption's edge, where the browser gives it to the tree.
test "a press is a tap unless it begins within half a second and 20 pixels of a click elsewhere" {
  set_time_limit(480s)
  (other, pointer) = each(
    (css("main > header"), Pointer.mouse),
    ("Show all", Pointer.mouse),
    ("Show all", Pointer.finger),
  )
  tab = open_page(setup: paused)
  (box, tree) = (tab.bounding_box(other), tab.bounding_box(css("canvas")))
  way = if box.y < tree.y { 1.0 } else { -1.0 }
  edge = Point { ..middle(box), y: (middle(box).y + way * (box.height / 2.0 - 2.0)).round() }
  for (gap, held_for, aside, onward) in [
    (0ms, 0ms, 0.0, 20.0),
    (490ms, 0ms, 12.0, 16.0),
    (300ms, 700ms, 0.0, 16.0),
    (510ms, 0ms, 0.0, 16.0),
    (100ms, 0ms, 0.0, 21.0),
    (100ms, 0ms, -15.0, 15.0),
  ] {
    press_at(tab, edge, pointer: pointer)
    wait(gap)
    at = Point { x: edge.x + aside, y: edge.y + way * onward }
    press_at(tab, at, pointer: pointer, held_for: held_for)
    wait(300ms)
    is_tap = gap > 500ms or aside * aside + onward * onward > 400.0
    expect tab.count(css(".found")) == Int(is_tap)
    expect tab.attribute("Pause", "aria-pressed") == "{not is_tap}"
    if is_tap { tab.press("p") }
    wait(3s)
  }
}

test "a click is remembered for its half second, even if another comes meanwhile" {
  set_time_limit(120s)
  tab = open_page(setup: paused)
  tab.press("?")
  at = middle_of(tab, "Back to the tree")
  press_at(tab, at, pointer: :finger)
  press_at(tab, middle_of(tab, "Clay"), pointer: :finger)
  press_at(tab, at, pointer: :finger)
  expect_no_tap(tab)
}

test "straight after a click, a press on the same place can still paint, or pick up a moth" {
  set_time_limit(240s)
  tool = each("Clay", "Move")
  tab = open_page(setup: paused)
  before = shares(tab)
  tab.click(tool)
  tab.press("?")
  at = middle_of(tab, "Back to the tree")
  press_at(tab, at)
  wait(150ms)
  tab.pointer_down()
  wait(700ms)
  tab.point_at(css("html"), at.x - 200.0, at.y - 200.0)
  expect flying(tab) == Int(tool == "Move")
  tab.pointer_up()
  expect (shares(tab) != before) == (tool == "Clay")
  expect_no_tap(tab)
}
