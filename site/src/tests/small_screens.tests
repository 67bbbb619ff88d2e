// The page in a narrow or short window, with a touch screen.
import shading { Vec2, vec2 }
import test_tabs { BrowserTab, TestColor, becomes_true, css, role, wait }
import extra/gestures { Motion }
import ../helpers/canvas { draw, run_unseen }
import ../helpers/opening { Setup, open_page, phone }
import ../helpers/readings { by_pattern }
import ../helpers/steps { fill_in, hurry_to_result }
import ../helpers/worlds { mid_chalk, plan_of, stranded, twin_after }
import ../rules/camouflage { Pattern }
import ../rules/mural
import ../ui/viewport { Viewport }

with test_tabs

test "a phone opens on part of the trunk, and offers to show the rest" {
  set_time_limit(120s)
  tab = open_page(setup: phone)
  expect tab.is_enabled("Zoom out") and tab.is_enabled("Show all")
}

test "on a phone, two fingers zoom without painting, and the notebook opens over the tree" {
  set_time_limit(120s)
  tab = open_page(setup: Setup { ..phone, frame_rate: none, first_wait: none })
  tab.finger_down(css("canvas"), 150.0, 150.0)
  tab.finger_down(css("canvas"), 220.0, 150.0, finger: 2)
  tab.finger_move(css("canvas"), 40.0, 100.0)
  tab.finger_up()
  tab.finger_up(finger: 2)
  wait(300ms)
  expect tab.is_enabled("Zoom out") and tab.count(css(".found")) == 0

  tab.click("Notebook")
  wall = mural.painted()
  unchanged = Pattern.all.map(pattern => "{wall.percent_of(pattern)}%")
  expect by_pattern(tab, :trunk, within: "dialog") == unchanged
}

// After Show all, the trunk and 230 of forest on each side of it fill the canvas's width.
fn pixel_in_whole(tab: BrowserTab, place: Vec2) -> (F64, F64) {
  box = tab.bounding_box(css("canvas"))
  scale = box.width / 1540.0
  ((F64(place.x) + 230.0) * scale, box.height.round() / 2.0 + (F64(place.y) - 500.0) * scale)
}

fn color_in_whole(tab: BrowserTab, place: Vec2) -> TestColor {
  (x, y) = pixel_in_whole(tab, place)
  tab.color_at(css("canvas"), x, y)
}

test "Show all shows both sides, the top and the foot, and a drag and a tap land under the finger" {
  set_time_limit(480s)
  tab = open_page(setup: Setup { ..phone, has_gpu: true })
  tab.click("Pause")
  tab.click("Clay")
  tab.click("Coat the whole trunk")
  tab.click("Show all")
  expect tab.is_disabled("Zoom out") and tab.is_disabled("Show all")

  tab.click("Lichen")
  ((x, top), (_, bottom)) = (pixel_in_whole(tab, vec2(60, 450)), pixel_in_whole(tab, vec2(60, 700)))
  tab.finger_down(css("canvas"), x, top)
  tab.finger_move(css("canvas"), x, bottom)
  tab.finger_up()
  draw(tab)

  // Moths and furrows cover some of the paint, so each place is tried at five pixels.
  for place in [
    vec2(30, 30), vec2(1030, 30), vec2(30, 970), vec2(1030, 970), vec2(160, 620), vec2(50, 350),
  ] {
    colors = List.filled_by(5, k => color_in_whole(tab, place + vec2(F32(k) * 8, 0)))
    expect colors.count(color => color.r > color.g + 20) >= 3
  }

  along_drag = List.filled_by(5, k => color_in_whole(tab, vec2(60, 450 + F32(k) * 60)))
  expect along_drag.count(color => color.g > color.r + 10) >= 3

  for leaves in [vec2(540, -200), vec2(540, 1200), vec2(-200, 1600)] {
    color = color_in_whole(tab, leaves)
    expect color.g > color.r + 10
  }

  tab.finger_down(css("canvas"), x, top)
  tab.finger_up()
  run_unseen(tab, 200ms)
  hiding = twin_after(0).colony.moths.count(moth => moth.rests_within(vec2(60, 450), 130))
  expect hiding > 50 and tab.texts(css(".found")) == ["{hiding} moths!"]
}

// The middle of a button, from the top of the window.
fn level_of(tab: BrowserTab, label: Str) -> F64 {
  box = tab.bounding_box(label)
  (box.y + box.height / 2.0).round()
}

test "the Notebook button is on the second row of tools" {
  set_time_limit(120s)
  tab = open_page(setup: phone)
  expect level_of(tab, "Notebook") == level_of(tab, "Thin brush")
}

test "in any narrow window, the tools fit in two rows, and none is cut off or too small" {
  set_time_limit(240s)
  tab = open_page(setup: phone)
  for width in [320, 344, 360, 375, 390, 412, 430, 450, 480, 540, 600, 700, 768, 820, 860, 896] {
    tab.resize(width, 780)
    tools = ["Wash", "Move", "Undo", "Thin brush", "Pause", "Help", "Notebook"]
    levels = tools.map(label => level_of(tab, label))
    expect levels.all(level => level == levels.first() or level == levels.last())
    expect level_of(tab, "Notebook") == level_of(tab, "Help")
    for label in tools {
      box = tab.bounding_box(label)
      expect box.x >= 0.0 and box.x + box.width <= F64(width)
      expect box.width >= 30.0 and box.height >= 44.0
    }
  }
}

// Every match is in the window and in its container, and no words spill out of that.
fn expect_whole(tab: BrowserTab, container: Str, parts: Str, size: (Int, Int) = (390, 780)) {
  ((width, height), frame) = (size, tab.bounding_box(css(container)))
  expect frame.x >= 0.0 and frame.x + frame.width <= F64(width)
  expect frame.y >= 0.0 and frame.y + frame.height <= F64(height) + 0.5
  expect not tab.overflows_horizontally(css(container))
  boxes = tab.bounding_boxes(css("{container} :is({parts})"))
  expect boxes.size > 1
  for box in boxes {
    expect box.x >= frame.x and box.x + box.width <= frame.x + frame.width
    expect box.y >= frame.y and box.y + box.height <= frame.y + frame.height
  }
}

test "with a finger, a trial is set up, watched, stopped and read, and nothing is cut off" {
  set_time_limit(480s)
  tab = open_page(setup: phone)
  for is_stopped in [true, false] {
    tab.tap(role(:button, "Notebook"))
    tab.tap(css("dialog button", showing: "Set up a field trial"))
    fill_in(tab, plan_of((:stripes, 1200), (:lichen, 1200), 99))
    tab.tap("Stripes moths are safer")
    expect_whole(tab, "dialog", "select, label, button")
    tab.tap("Start the trial")
    expect tab.count(css("dialog")) == 0
    expect_whole(tab, ".under-way", "p, button")
    if is_stopped { tab.tap("Stop") }
  }

  tab.press("f")
  for phase in ["dusk", "night", "dawn", "daytime"] {
    expect becomes_true(3s, () => tab.is_visible("Trial, {phase}"))
    expect_whole(tab, "main > header", "strong, p")
  }

  tab.press("f")
  hurry_to_result(tab)
  expect_whole(tab, ".result", "h2, p, strong, progress, small, button")
  tab.tap("Back to the colony")
  tab.tap(role(:button, "Notebook"))
  wait(500ms)
  expect_whole(tab, "dialog .results", "svg, strong, small, span")
}

// The patterns have the longest names, and the guess is wrong, which takes the most words to say.
fn finish_wordy_trial(tab: BrowserTab, is_disturbed: Bool) {
  tab.tap(role(:button, "Notebook"))
  tab.tap(css("dialog button", showing: "Set up a field trial"))
  fill_in(tab, plan_of((:stripes, 1200), (:lichen, 50), 99))
  tab.tap("Stripes moths are safer")
  tab.tap("Start the trial")
  if is_disturbed {
    wait(15s)
    tab.press("t")
  }

  hurry_to_result(tab)
  expect tab.texts(css(".result h2"))
    == [if is_disturbed { "Disturbed" } else { "Lichen moths are safer" }]
}

const gist = "h2, .percent, button"

test "on a short screen, a result's headline, percents and buttons are in sight at once" {
  set_time_limit(240s)
  (size, is_disturbed) = (each((844, 390), (667, 320), (360, 640)), each(false, true))
  tab = open_page(setup: phone)
  tab.resize(size.0, size.1)
  finish_wordy_trial(tab, is_disturbed)
  expect_whole(tab, ".result", gist, size: size)
  tab.tap(if is_disturbed { "Try again" } else { "Back to the colony" })
  expect tab.count(css(".result")) == 0 and tab.count(css(".under-way")) == Int(is_disturbed)
}

// From the smallest phones up, held either way.
fn window_sizes() -> List<(Int, Int)> {
  [320, 360, 480, 568, 667, 740, 844, 932, 1280].flat_map(width => {
    [320, 360, 390, 440, 480, 520, 560, 608, 609, 640, 800]
      .filter(height => width >= 568 or height >= 480)
      .map(height => (width, height))
  })
}

test "in a window of any size, they're in sight, and nothing lies over the buttons" {
  set_time_limit(480s)
  tab = open_page(setup: phone)
  finish_wordy_trial(tab, each(false, true))
  tab.set_frame_rate(1)
  for size in window_sizes() {
    tab.resize(size.0, size.1)
    expect_whole(tab, ".result", gist, size: size)
    for label in ["Try again", "Back to the colony"] {
      box = tab.bounding_box(label)
      tab.point_at(label, box.width - 8.0, box.height - 8.0)
    }
  }
}

test "the whole of the help fits" {
  set_time_limit(120s)
  tab = open_page(setup: phone)
  tab.press("?")
  expect_whole(tab, "dialog", "h2, p, button")
  (frame, button) = (tab.bounding_box(css("dialog")), tab.bounding_box("Back to the tree"))
  expect button.y + button.height < frame.y + frame.height - 16.0  // It didn't scroll to get there.
  keys = tab.bounding_box(css("dialog summary"))
  expect keys.y + keys.height < button.y  // Nor is anything hidden behind it.
}

test "on a short screen, Help opens at its top, even after she has scrolled to its end" {
  set_time_limit(240s)
  size = each((844, 390), (360, 640))
  tab = open_page(setup: phone)
  tab.resize(size.0, size.1)
  for by_key in [false, true, false] {
    if by_key { tab.press("?") } else { tab.click(role(:button, "Help")) }
    wait(600ms)
    expect_whole(tab, "dialog", "h2, p:first-of-type", size: size)
    top = tab.bounding_box(css("dialog h2")).y
    tab.scroll_by(css("dialog"), 0.0, 2000.0)
    expect tab.bounding_box(css("dialog h2")).y < top
    tab.press("escape")
    expect tab.count(css("dialog")) == 0
  }
}

// A browser scrolls a new dialog to whatever has the focus.
test "in any window, every dialog opens with its title and its focus in sight" {
  set_time_limit(480s)
  opener = each("Help", "Start over", "Notebook", "Set up a field trial")
  tab = open_page(setup: phone)
  tab.set_frame_rate(1)
  for size in [(320, 480), (360, 640), (390, 780), (568, 320), (667, 320), (844, 390), (896, 560)] {
    tab.resize(size.0, size.1)
    if opener == "Set up a field trial" {
      tab.press_in(role(:button, "Notebook"), "enter")
      tab.press_in(css("dialog button", showing: opener), "enter")
    } else {
      tab.press_in(role(:button, opener), "enter")
    }

    wait(600ms)
    title = if opener == "Notebook" { "h1" } else { "h2" }
    expect_whole(tab, "dialog", "{title}, :focus", size: size)
    tab.press(if opener == "Help" { "enter" } else { "escape" })
    expect tab.count(css("dialog")) == 0
  }
}

// Spreads two fingers and drags, so that the chalk and the soot fill the canvas. Returns the view.
fn zoom_in_on_the_right(tab: BrowserTab) -> Viewport {
  tab.click("Pause")
  tab.click("Move")
  tab.finger_down(css("canvas"), 100.0, 300.0)
  tab.finger_down(css("canvas"), 200.0, 300.0, finger: 2)
  tab.finger_move(css("canvas"), 250.0, 300.0, finger: 2)
  tab.finger_up(finger: 2)
  tab.finger_up()
  tab.finger_down(css("canvas"), 385.0, 300.0)
  tab.finger_move(css("canvas"), 15.0, 300.0)
  tab.finger_up()

  var shown = Viewport { width: 390.0, height: tab.bounding_box(css("canvas")).height.round() }
  shown.zoom = shown.zoom_after(Motion { x: 175.0, y: 300.0, dx: 25.0, scale: 1.5 })
  shown.zoom = shown.zoom_after(Motion { x: 15.0, y: 300.0, dx: -370.0 })
  shown
}

fn pixel_in(shown: Viewport, place: Vec2) -> (F64, F64) {
  share = (place - shown.camera().top_left) / shown.camera().size
  (F64(share.x) * shown.width, F64(share.y) * shown.height)
}

fn color_in(tab: BrowserTab, shown: Viewport, place: Vec2) -> TestColor {
  (x, y) = pixel_in(shown, place)
  tab.color_at(css("canvas"), x, y)
}

// The caption counts them, since the notebook is closed.
fn expect_resting(tab: BrowserTab, count: Str) {
  run_unseen(tab, 300ms)
  expect tab.is_visible("{count} moths are hiding on this tree. Tap it and see!")
}

test "zoomed in, a finger rescues the moth, and neither it nor a second finger moves the view" {
  set_time_limit(480s)
  tab = open_page(setup: Setup { ..phone, has_gpu: true })
  shown = zoom_in_on_the_right(tab)
  perch = stranded(twin_after(0)).body.at
  ((x, y), (to_x, to_y)) = (pixel_in(shown, perch), pixel_in(shown, mid_chalk))
  draw(tab)
  expect color_in(tab, shown, perch).g > 100

  tab.set_gpu_drawing(false)
  tab.finger_down(css("canvas"), x, y)
  tab.finger_move(css("canvas"), x + 2.0, y + 2.0)  // No finger is quite still.
  wait(600ms)
  for slide in [0.0, 80.0] {
    tab.finger_down(css("canvas"), 50.0, 300.0, finger: 2)
    tab.finger_move(css("canvas"), 50.0 + slide, 300.0, finger: 2)
    tab.finger_up(finger: 2)
  }

  tab.finger_move(css("canvas"), to_x, to_y)
  expect_resting(tab, "2,399")
  tab.finger_up()
  draw(tab)
  expect color_in(tab, shown, perch).g < 70
  for side in [vec2(0, -27), vec2(27, 0), vec2(0, 27)] {
    expect color_in(tab, shown, mid_chalk + side).r > 235
  }

  ring = color_in(tab, shown, mid_chalk + vec2(0, -17))
  expect ring.g > ring.r + 60
  expect_resting(tab, "2,400")
  expect tab.attribute("Pause", "aria-pressed") == "true" and tab.is_disabled("Undo")
}

test "two fingers that hold still pick up nothing, and a touch that's canceled puts its moth down" {
  set_time_limit(240s)
  tab = open_page(setup: Setup { ..phone, has_gpu: true })
  (x, y) = pixel_in(zoom_in_on_the_right(tab), stranded(twin_after(0)).body.at)
  tab.finger_down(css("canvas"), x, y)
  tab.finger_down(css("canvas"), x + 5.0, y, finger: 2)
  wait(600ms)
  expect_resting(tab, "2,400")
  tab.cancel_touch()

  tab.finger_down(css("canvas"), x, y)
  wait(600ms)
  expect_resting(tab, "2,399")
  tab.cancel_touch()
  expect_resting(tab, "2,400")
}
