// Taking paint back.
import shading { vec2 }
import test_tabs { BrowserTab, css, role, wait }
import ../helpers/canvas { color_of, drag, draw, point }
import ../helpers/opening { open_page, with_picture }
import ../helpers/readings { expect_tap_like, has_saved, saved, shares, tally }
import ../helpers/steps { paint_with_keys, start_over }
import ../helpers/worlds { twin_after }

with test_tabs

// Its tooltip has the same words.
fn click_bucket(tab: BrowserTab) { tab.click(role(:button, "Coat the whole trunk")) }

test "Undo takes back a coat and then each drag, and moths that were eaten stay eaten" {
  set_time_limit(240s)
  tab = open_page()
  at_first = shares(tab)
  expect tab.is_disabled("Undo")
  tab.click("Stripes")
  drag(tab, [vec2(100, 400), vec2(500, 400), vec2(700, 600), vec2(700, 900)])
  striped = saved(tab)
  tab.click("Lichen")
  drag(tab, [vec2(400, 100), vec2(400, 800)])
  crossed = saved(tab)
  tab.click("Clay")
  click_bucket(tab)
  tab.click("Cover it up")
  wait(5s)
  on_clay = tally(tab).eaten

  // The bucket asks even before the next frame, and after it.
  tab.click("Undo")
  for _ in 0..2 {
    click_bucket(tab)
    expect tab.is_visible("Cover it up")
    tab.press("escape")
    expect has_saved(tab, crossed)
  }

  tab.click("Undo")
  expect has_saved(tab, striped)
  tab.click("Undo")
  expect shares(tab) == at_first and tab.is_disabled("Undo")
  expect tally(tab).eaten >= on_clay > 0

  click_bucket(tab)
  expect shares(tab).last() == "100%"
}

test "in a pause, Undo takes back 20 of 21 drags, and a reload shows the one that's left" {
  set_time_limit(480s)
  tab = open_page()
  wait(5s)
  tab.click("Pause")
  at_first = shares(tab)
  counts = tally(tab)
  drag(tab, [vec2(100, 100), vec2(100, 900)])
  (one_drag, its_shares) = (saved(tab), shares(tab))
  for k in 1..=20 {
    drag(tab, [vec2(100 + F32(k) * 45, 100), vec2(100 + F32(k) * 45, 900)])
  }

  for _ in 0..20 { tab.click("Undo") }
  expect has_saved(tab, one_drag) and tab.is_disabled("Undo")
  expect tally(tab) == counts and tab.attribute("Pause", "aria-pressed") == "true"

  tab.reload()
  expect shares(tab) == its_shares and its_shares != at_first
}

test "Ctrl+Z and Cmd+Z undo, once however long they're held, and that's saved at once" {
  set_time_limit(120s)
  modifier = each("ctrl", "meta")
  tab = open_page()
  for paint in ["Soot", "Clay"] {
    tab.click(paint)
    click_bucket(tab)
  }

  expect shares(tab).last() == "100%"
  tab.key_down(modifier)
  tab.key_down("z")
  tab.key_repeat("z")
  wait(100ms)
  expect tab.stored(:tab, "painting")?.contains("clay") == false
  tab.reload()
  expect shares(tab) == ["0%", "0%", "0%", "100%", "0%", "0%"]
}

test "there's nothing to take back after a reload, or after starting over" {
  set_time_limit(120s)
  tab = open_page()
  click_bucket(tab)
  _ = shares(tab)
  expect tab.is_enabled("Undo")
  if each(true, false) { tab.reload() } else { start_over(tab) }

  expect tab.is_disabled("Undo")
  shown = shares(tab)
  tab.press("ctrl+z")
  expect shares(tab) == shown and tab.is_disabled("Undo")
}

test "Undo takes back all that the keys painted while Shift stayed down" {
  set_time_limit(120s)
  tab = open_page()
  at_first = shares(tab)
  paint_with_keys(tab, "wwwwwddddd")
  first_gesture = saved(tab)
  paint_with_keys(tab, "sssaaa")
  expect not has_saved(tab, first_gesture)

  tab.press("ctrl+z")
  expect has_saved(tab, first_gesture) and shares(tab) != at_first
  tab.press("ctrl+z")
  expect shares(tab) == at_first and tab.is_disabled("Undo")
}

test "Undo ends a drag, the rest of which neither paints, moves the view nor taps" {
  set_time_limit(120s)
  tab = open_page()
  tab.click("Pause")
  tab.click("Zoom in")
  at_first = shares(tab)
  point(tab, vec2(100, 300))
  tab.pointer_down()
  point(tab, vec2(900, 300))
  expect shares(tab) != at_first

  tab.press("ctrl+z")
  point(tab, vec2(500, 900))
  tab.pointer_up()
  expect shares(tab) == at_first and tab.is_disabled("Undo") and tab.count(css(".found")) == 0

  expect_tap_like(tab, twin_after(0), vec2(540, 500))
}

test "the keys still work once the Undo button has been pressed for the last time" {
  set_time_limit(120s)
  tab = open_page()
  drag(tab, [vec2(100, 100), vec2(100, 900)])
  tab.click("Undo")
  wait(300ms)
  tab.press("p")
  expect tab.attribute("Pause", "aria-pressed") == "true"
}

test "the picture shows what Undo brought back" {
  set_time_limit(480s)
  tab = open_page(setup: with_picture)
  tab.click("Chalk")
  click_bucket(tab)
  draw(tab)
  expect color_of(tab, vec2(380, 570)).b > 120

  tab.click("Undo")
  draw(tab)
  clay = color_of(tab, vec2(380, 570))
  expect clay.r > clay.g + 50
}
