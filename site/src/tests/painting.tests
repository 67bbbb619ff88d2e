// Making a painting, and keeping it. The notebook says how much there is of each paint.
import shading { vec2 }
import test_tabs { BrowserTab, css, wait }
import ../helpers/canvas { drag, point, tap }
import ../helpers/opening { Setup, open_page, paused_laptop, phone }
import ../helpers/readings { by_pattern, has_saved, saved, shares }
import ../helpers/steps { paint_with_keys, start_over }
import ../rules/camouflage { Pattern }

with test_tabs

// Paints a band of chalk, and returns the shares with it.
fn paint_band(tab: BrowserTab) -> List<Text> {
  without = shares(tab)
  tab.click("Chalk")
  drag(tab, [vec2(100, 500), vec2(900, 500)])
  painted = shares(tab)
  expect painted != without
  painted
}

test "the bucket coats the whole trunk in the chosen paint" {
  tab = open_page(setup: Setup { frame_rate: none, first_wait: none })
  tab.click("Lichen")
  tab.click("Coat the whole trunk")
  wait(300ms)
  expect by_pattern(tab, :trunk) == ["0%", "0%", "100%", "0%", "0%", "0%"]
}

test "a slip onto the bucket doesn't lose a painting" {
  set_time_limit(120s)
  tab = open_page()
  painted = paint_band(tab)
  tab.click("Coat the whole trunk")
  tab.press("escape")
  expect shares(tab) == painted
}

test "the bucket covers a painting after a yes, and doesn't ask about a plain coat" {
  set_time_limit(120s)
  tab = open_page()
  _ = paint_band(tab)
  tab.click("Coat the whole trunk")
  tab.click("Cover it up")
  expect shares(tab) == ["0%", "0%", "0%", "0%", "100%", "0%"]

  tab.click("Clay")
  tab.click("Coat the whole trunk")
  expect shares(tab) == ["0%", "0%", "0%", "0%", "0%", "100%"]
}

test "a painting outlasts a reload, and the bucket still asks about it" {
  set_time_limit(120s)
  tab = open_page()
  painted = paint_band(tab)
  tab.reload()
  expect shares(tab) == painted
  tab.click("Coat the whole trunk")
  expect tab.is_visible("Cover it up")
}

fn drag_for_two_seconds(tab: BrowserTab) {
  point(tab, vec2(50, 500))
  tab.pointer_down()
  for k in 1..=20 {
    wait(100ms)
    point(tab, vec2(50 + F32(k) * 48, 500))
  }

  tab.pointer_up()
}

test "a reload a tenth of a second after a drag, or a keyed stroke, keeps as much as a late one" {
  set_time_limit(240s)
  by_keys = each(false, true)
  var kept = List<List<Text>>()
  for delay in [100ms, 5s] {
    tab = open_page()
    at_first = shares(tab)
    if by_keys { paint_with_keys(tab, "dddddddddd") } else { drag_for_two_seconds(tab) }
    wait(delay)
    tab.reload()
    kept.push(shares(tab))
    expect kept.last() != at_first
    tab.close()
  }

  expect kept[0] == kept[1]
}

test "a coat outlasts a reload of a tab that was hidden a tenth of a second after it" {
  set_time_limit(120s)
  tab = open_page()
  tab.click("Coat the whole trunk")
  wait(100ms)
  tab.hide()
  wait(1s)
  tab.reload()
  tab.show()
  expect shares(tab) == ["0%", "0%", "0%", "100%", "0%", "0%"]
}

type Work = drag | canceled_touch | keys | coat | undo

// No frame comes between its last step and whatever follows.
fn finish(tab: BrowserTab, work: Work) {
  tab.click("Stripes")
  match work {
    :drag => drag(tab, [vec2(100, 100), vec2(500, 300), vec2(600, 900)])
    :canceled_touch => {
      tab.finger_down(css("canvas"), 300.0, 100.0)
      tab.finger_move(css("canvas"), 500.0, 400.0)
      tab.cancel_touch()
    }
    :keys => for _ in 0..5 { tab.press("shift+s") }
    :coat => tab.click("Coat the whole trunk")
    :undo => {
      tab.click("Coat the whole trunk")
      wait(1s)
      tab.click("Undo")
    }
  }
}

test "however she finishes, and however soon the tab goes, a reload keeps every patch" {
  set_time_limit(480s)
  work = Work.all[each(0..Work.all.size)]
  patient = open_page()
  finish(patient, work)
  painting = saved(patient)
  patient.close()

  for (delay, is_hidden) in [(0ms, false), (0ms, true), (200ms, false), (200ms, true)] {
    tab = open_page()
    finish(tab, work)
    wait(delay)
    if is_hidden {
      tab.hide()
      expect has_saved(tab, painting)  // A phone may discard a hidden tab without warning.
    }

    tab.reload()
    expect has_saved(tab, painting)
    tab.close()
  }
}

// A save takes longer than a frame.
test "nothing is saved in the middle of a drag, or between quick ones" {
  set_time_limit(120s)
  tab = open_page()
  for _ in 0..2 {
    drag_for_two_seconds(tab)
    wait(100ms)
  }

  expect not tab.stored_keys(:tab).has("painting")
  wait(400ms)
  expect tab.stored_keys(:tab).has("painting")
}

type Change = brush | bucket | start_over

test "whatever was last done to the trunk, a reload shows the same, and another tab doesn't" {
  set_time_limit(240s)
  changes: List<Change> =
    each([:bucket], [:bucket, :brush], [:brush, :start_over], [:start_over, :bucket])
  tab = open_page()
  at_first = shares(tab)
  for change in changes {
    match change {
      :brush => _ = paint_band(tab)
      :bucket => tab.click("Coat the whole trunk")
      :start_over => {
        start_over(tab)
        expect shares(tab) == at_first
      }
    }
  }

  shown = shares(tab)
  tab.reload()
  expect shares(tab) == shown and shares(open_page()) == at_first
}

test "a saved painting that's damaged gives way to the first one" {
  tab = open_page()
  at_first = shares(tab)
  tab.store(:tab, "painting", `{"patterns": ["soot"], "grains": [], "stripe_offsets": []}`)
  tab.reload()
  expect shares(tab) == at_first
}

test "painting goes on when there's no room to save it" {
  tab = open_page()
  tab.set_storage_full(true)
  for paint in [Pattern.soot, :clay] {
    tab.click(paint.label)
    tab.click("Coat the whole trunk")
    expect shares(tab)[Int(paint)] == "100%"
  }
}

test "the keys paint a part of the trunk" {
  tab = open_page()
  at_first = shares(tab)
  for _ in 0..10 { tab.press("shift+s") }
  painted = shares(tab)
  expect painted != at_first and not painted.has("0%")
}

// A key moves the aim by a fiftieth of the canvas's height, which is 20 on the trunk.
test "in each direction, the keys paint and tap where a mouse does" {
  set_time_limit(240s)
  (letter, way) = each(("w", vec2(0, -1)), ("a", vec2(-1, 0)), ("s", vec2(0, 1)), ("d", vec2(1, 0)))
  by_mouse = open_page()
  by_mouse.click("Pause")
  drag(by_mouse, [vec2(540, 500) + way * 100, vec2(540, 500) + way * 400])
  painted = shares(by_mouse)
  tap(by_mouse, vec2(540, 500) + way * 400)
  wait(200ms)
  found = by_mouse.texts(css(".found"))
  by_mouse.close()

  by_keys = open_page()
  by_keys.press("p")
  for _ in 0..5 { by_keys.press(letter) }
  by_keys.key_down("shift")
  by_keys.key_down(letter)
  for _ in 0..14 { by_keys.key_repeat(letter) }
  by_keys.key_up(letter)
  by_keys.key_up("shift")
  expect shares(by_keys) == painted
  by_keys.press("t")
  wait(200ms)
  expect by_keys.texts(css(".found")) == found and found.size == 1
}

test "each brush paints a band of its own width, and the fat one washes off a thinner band" {
  set_time_limit(240s)
  (brush, soot) = each(("Thin brush", "5%"), ("Medium brush", "12%"), ("Fat brush", "24%"))
  across = [vec2(-160, 500), vec2(1240, 500)]
  tab = open_page(setup: paused_laptop)
  tab.press("1")
  tab.click("Coat the whole trunk")
  expect shares(tab)[Int(Pattern.bark)] == "100%"

  tab.press("4")
  tab.click(brush)
  drag(tab, across)
  expect shares(tab)[Int(Pattern.soot)] == soot
  if brush == "Fat brush" { return }

  tab.click("Wash")
  tab.click("Fat brush")
  drag(tab, across)
  expect shares(tab)[Int(Pattern.bark)] == "100%"
}

test "with Move chosen, the bucket is disabled, and Shift and D only move the cross" {
  set_time_limit(120s)
  tab = open_page(setup: paused_laptop)
  tab.press("m")
  expect tab.is_disabled("Coat the whole trunk")
  for _ in 0..5 { tab.press("shift+d") }
  expect shares(tab) == ["51%", "14%", "11%", "10%", "8%", "5%"]
  expect tab.count(css(".cross")) == 1 and tab.is_disabled("Undo")

  tab.press("t")
  wait(200ms)
  expect tab.texts(css(".found")) == ["115 moths!"]
}
