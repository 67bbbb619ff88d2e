// Carrying a moth with the mouse, and with the keys.
import shading { Vec2, vec2 }
import test_tabs { BrowserTab, css, wait }
import ../helpers/canvas { color_of, drag, draw, point }
import ../helpers/opening { open_page, paused_laptop, with_picture }
import ../helpers/readings { expect_count_of_all_that_fly, expect_tap_like, flying, shares, tally }
import ../helpers/steps { start_over, start_trial }
import ../helpers/worlds { mid_chalk, plan_of, stranded, twin_after }
import ../picture/trail { Trail }
import ../rules/world { World }

with test_tabs

// The page's world, once the stranded moth has been put somewhere.
fn twin_with_moth_at(place: Vec2) -> World {
  var twin = twin_after(0)
  _ = twin.pick_up(stranded(twin).body.at)
  twin.let_go(place)
  twin
}

const middle: Vec2 = vec2(540, 500)

fn pause_and_choose_move(tab: BrowserTab) {
  tab.press("p")
  tab.click("Move")
}

fn press_on_stranded(tab: BrowserTab) {
  point(tab, stranded(twin_after(0)).body.at)
  tab.pointer_down()
}

// The cross starts in the middle, and each key moves it by 20.
fn aim(tab: BrowserTab, from: Vec2, to: Vec2) {
  steps = ((to - from) / 20).map(x => x.round())
  (right, down) = (steps.x.to_int_clamped(-99, 99), steps.y.to_int_clamped(-99, 99))
  for _ in 0..right.abs() {
    tab.press(if right > 0 { "d" } else { "a" })
  }

  for _ in 0..down.abs() {
    tab.press(if down > 0 { "s" } else { "w" })
  }
}

fn is_ringed(tab: BrowserTab, place: Vec2) -> Bool {
  [vec2(0, -27), vec2(27, 0), vec2(0, 27)].all(side => color_of(tab, place + side).r > 235)
}

test "a chalk moth is carried from the soot to the chalk, where it's ringed and gets its sign" {
  set_time_limit(480s)
  tab = open_page(setup: with_picture)
  pause_and_choose_move(tab)
  painting = shares(tab)
  (perch, on_the_way) = (stranded(twin_after(0)).body.at, vec2(700, 400))
  draw(tab)
  expect color_of(tab, perch).g > 100 and not is_ringed(tab, on_the_way)

  tab.set_gpu_drawing(false)
  press_on_stranded(tab)
  wait(500ms)
  point(tab, on_the_way)
  expect flying(tab) == 1
  draw(tab)
  expect color_of(tab, perch).g < 70 and is_ringed(tab, on_the_way)

  point(tab, mid_chalk)
  tab.pointer_up()
  draw(tab)
  expect is_ringed(tab, mid_chalk) and not is_ringed(tab, on_the_way)
  [badge] = Trail.of(twin_with_moth_at(mid_chalk)).badges else panic("one sign")
  expect badge.sign != :cross
  expect color_of(tab, badge.at + vec2(0, -7)).b < 100
    and color_of(tab, badge.at + vec2(2, 0)).b > 128

  tab.set_gpu_drawing(false)
  expect flying(tab) == 0 and tab.count(css(".found")) == 0 and shares(tab) == painting
  expect tab.attribute("Pause", "aria-pressed") == "true" and tab.is_disabled("Undo")
}

test "in the picture, soot under the rescued moth turns its ring red, and Undo turns it green" {
  set_time_limit(480s)
  tab = open_page(setup: with_picture)
  pause_and_choose_move(tab)
  press_on_stranded(tab)
  wait(600ms)
  point(tab, mid_chalk)
  tab.pointer_up()
  tab.click("Soot")
  drag(tab, [mid_chalk - vec2(60, 0), mid_chalk + vec2(60, 0)])
  draw(tab)
  [badge] = Trail.of(twin_with_moth_at(mid_chalk)).badges else panic("one sign")
  on_soot = color_of(tab, mid_chalk + vec2(0, -17))
  expect on_soot.r > on_soot.g + 60 and color_of(tab, badge.at + vec2(-3, -3)).b > 128
  expect is_ringed(tab, mid_chalk)

  tab.click("Undo")
  draw(tab)
  on_chalk = color_of(tab, mid_chalk + vec2(0, -17))
  expect on_chalk.g > on_chalk.r + 60 and color_of(tab, badge.at + vec2(-3, -3)).b < 128
}

test "half a second is enough, even if she carries it and lets go before the next frame" {
  set_time_limit(120s)
  tab = open_page()
  pause_and_choose_move(tab)
  press_on_stranded(tab)
  wait(400ms)
  tab.set_frame_rate(1)
  wait(101ms)
  point(tab, middle)
  tab.pointer_up()
  tab.set_frame_rate(10)
  wait(2s)
  expect flying(tab) == 0 and tab.count(css(".found")) == 0
  expect_tap_like(tab, twin_with_moth_at(middle), middle)
}

test "a click on a moth that's quicker than that is a tap" {
  set_time_limit(120s)
  tab = open_page()
  pause_and_choose_move(tab)
  press_on_stranded(tab)
  wait(each(0ms, 480ms))
  tab.pointer_up()
  startled = expect_count_of_all_that_fly(tab)
  expect startled > 50
}

// A place on the trunk whose nearest moth is 21 away.
fn out_of_reach(twin: World) -> Vec2 {
  for y in 300..700 {
    for x in 300..800 {
      place = vec2(F32(x), F32(y))
      if not twin.colony.moths.any(moth => moth.rests_within(place, 21)) { return place }
    }
  }

  panic("moths are everywhere")
}

test "with no moth in reach, a long press picks up nothing, and is still a tap" {
  set_time_limit(240s)
  tab = open_page()
  pause_and_choose_move(tab)
  point(tab, out_of_reach(twin_after(0)))
  tab.pointer_down()
  wait(501ms)
  if each(true, false) { expect flying(tab) == 0 }
  tab.pointer_up()
  startled = expect_count_of_all_that_fly(tab)
  expect startled > 50
}

// Zoomed in twice over, a place is drawn twice as far from the middle.
test "a drag moves the view if it sets off at once from a moth, or after a wait from no moth" {
  set_time_limit(240s)
  twin = twin_after(0)
  moth = twin.colony.moths.first_where(it => it.rests_within(middle, 60)) else panic("none")
  (from, pause) = each((moth.body.at, 0ms), (out_of_reach(twin), 700ms))
  tab = open_page()
  pause_and_choose_move(tab)
  tab.click("Zoom in")
  point(tab, from * 2 - middle)
  tab.pointer_down()
  wait(pause)
  point(tab, from * 2 - middle + vec2(0, 400))
  wait(1s)
  expect flying(tab) == 0
  tab.pointer_up()
  expect_tap_like(tab, twin, middle - vec2(0, 200))
}

test "with Soot chosen, a long press on a moth and then a drag paints, and picks up nothing" {
  set_time_limit(120s)
  tab = open_page()
  tab.press("p")
  before = shares(tab)
  press_on_stranded(tab)
  wait(1s)
  point(tab, middle)
  expect flying(tab) == 0
  tab.pointer_up()
  expect shares(tab)[3] != before[3] and tab.is_enabled("Undo")
  expect_tap_like(tab, twin_after(0), middle)
}

test "a moth that's let go in the forest is left flying" {
  set_time_limit(120s)
  tab = open_page()
  tab.click("Move")
  tab.press("p")
  press_on_stranded(tab)
  wait(600ms)
  point(tab, vec2(-60, 500))
  tab.pointer_up()
  expect flying(tab) == 1 and tab.count(css(".found")) == 0
}

test "once dusk has taken the moth from her, letting go is no tap, and puts nothing down" {
  set_time_limit(240s)
  tab = open_page()
  pause_and_choose_move(tab)
  press_on_stranded(tab)
  wait(600ms)
  tab.press("f")
  wait(each(5400ms, 10200ms))
  tab.press("p")
  before = flying(tab)
  expect tab.is_visible("Day 1, dusk") or tab.is_visible("Day 1, night") and before == 0
  tab.pointer_up()
  expect flying(tab) == before and tab.count(css(".found")) == 0
  expect tab.attribute("Pause", "aria-pressed") == "true"
}

test "in a trial, a long press picks up nothing" {
  set_time_limit(240s)
  tab = open_page()
  pause_and_choose_move(tab)
  start_trial(tab, chosen: plan_of((:soot, 1200), (:chalk, 1200), 1))
  tab.press("f")
  wait(5100ms)
  tab.press("p")
  point(tab, middle)
  tab.pointer_down()
  wait(1s)
  expect flying(tab) == 0
  tab.pointer_up()
  expect flying(tab) > 50
}

test "with only the keys, and Soot chosen, the same moth is rescued and the view stays still" {
  set_time_limit(480s)
  tab = open_page(setup: with_picture)
  tab.press("p")
  painting = shares(tab)
  perch = stranded(twin_after(0)).body.at
  (beside, on_the_way, goal) = (vec2(900, 740), vec2(700, 400), vec2(920, 260))
  aim(tab, middle, beside)
  tab.key_down("c")
  tab.key_repeat("c")
  tab.key_up("c")
  aim(tab, beside, on_the_way)
  expect flying(tab) == 1
  draw(tab)
  expect color_of(tab, perch).g < 70 and is_ringed(tab, on_the_way)

  tab.set_gpu_drawing(false)
  aim(tab, on_the_way, goal)
  tab.press("c")
  aim(tab, goal, middle)
  draw(tab)

  // The cross was just where four patches meet, and the moth is in the middle of one.
  corners = [vec2(1, 1), vec2(1, -1), vec2(-1, 1), vec2(-1, -1)]
  expect corners.any(corner => is_ringed(tab, goal + corner * 2.5))

  tab.set_gpu_drawing(false)
  expect flying(tab) == 0 and tab.count(css(".found")) == 0 and shares(tab) == painting
  expect tab.attribute("Pause", "aria-pressed") == "true" and tab.is_disabled("Undo")
  aim(tab, middle, goal)
  expect_tap_like(tab, twin_with_moth_at(goal), goal)
}

test "C picks up nothing where the nearest moth is just over 21 away, and works at the next try" {
  set_time_limit(120s)
  twin = twin_after(0)
  bare = vec2(540, 440)
  expect twin.colony.resting_near(bare, 21).is_empty()
  expect not twin.colony.resting_near(bare, 22).is_empty()

  tab = open_page()
  pause_and_choose_move(tab)
  aim(tab, middle, bare)
  tab.press("c")
  expect flying(tab) == 0
  aim(tab, bare, middle)
  tab.press("c")
  expect flying(tab) == 1
}

test "a moth stays under the cross when the arrows move the view" {
  set_time_limit(240s)
  tab = open_page()
  pause_and_choose_move(tab)
  tab.click("Zoom in")
  tab.press("c")
  expect flying(tab) == 1
  for _ in 0..4 { tab.press_in(css("canvas"), "down") }
  tab.press("c")
  expect flying(tab) == 0

  var twin = twin_after(0)
  expect twin.pick_up(middle)
  twin.let_go(vec2(540, 700))
  expect_tap_like(tab, twin, vec2(540, 700))
}

test "once dusk has taken the moth, the C that lets go does nothing, and a later one picks up" {
  set_time_limit(120s)
  tab = open_page()
  tab.press("c")
  tab.press("f")
  wait(5300ms)
  tab.press("p")
  at_dusk = flying(tab)
  expect tab.is_visible("Day 1, dusk") and at_dusk < 600
  if each(true, false) {
    tab.press("c")
    expect flying(tab) == at_dusk
  }

  tab.press("f")
  wait(4900ms)
  tab.press("p")
  expect flying(tab) == 0
  aim(tab, middle, vec2(540, 460))
  tab.press("c")
  expect flying(tab) == 1
}

test "starting a trial puts her moth down, and C does nothing until the trial is over" {
  set_time_limit(120s)
  tab = open_page()
  pause_and_choose_move(tab)
  tab.press("c")
  expect flying(tab) == 1
  start_trial(tab, chosen: plan_of((:soot, 1200), (:chalk, 1200), 1))
  tab.press("f")
  wait(5100ms)
  tab.press("p")
  tab.press("c")
  expect flying(tab) == 0
  tab.click("Stop")
  expect flying(tab) == 0
  tab.press("c")
  expect flying(tab) == 1
}

test "after Start over, her hand is empty" {
  set_time_limit(120s)
  tab = open_page()
  pause_and_choose_move(tab)
  tab.press("c")
  expect flying(tab) == 1
  start_over(tab)
  expect flying(tab) == 0
  tab.press("c")
  expect flying(tab) == 1
}

test "the mouse and the keys never hold two moths" {
  set_time_limit(120s)
  tab = open_page()
  pause_and_choose_move(tab)
  tab.press("c")
  expect flying(tab) == 1
  press_on_stranded(tab)
  expect flying(tab) == 0
  wait(300ms)
  for keys in ["c", "w"] { tab.press(keys) }
  expect flying(tab) == 1
  tab.pointer_up()
  expect flying(tab) == 0
}

test "a long press that comes due just after C leaves no moth hanging in the air" {
  set_time_limit(120s)
  tab = open_page()
  pause_and_choose_move(tab)
  press_on_stranded(tab)
  tab.press("c")
  wait(600ms)
  expect flying(tab) == 1
  tab.pointer_up()
  expect flying(tab) == 0 and tab.count(css(".found")) == 0
}

test "the wheel zooms all the way in while she carries a moth, and changes nothing else" {
  set_time_limit(120s)
  tab = open_page(setup: paused_laptop)
  painting = shares(tab)
  tab.press("c")
  expect flying(tab) == 1
  for _ in 0..20 {
    if tab.is_enabled("Zoom in") { tab.scroll_by(css("canvas"), 0.0, -200.0) }
  }

  expect tab.is_disabled("Zoom in") and flying(tab) == 1
  expect shares(tab) == painting and tab.is_disabled("Undo")
  expect tab.attribute("Pause", "aria-pressed") == "true"
  tab.press("c")
  expect flying(tab) == 0 and tally(tab).resting == 2400
}
