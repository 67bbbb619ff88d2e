// Running a field trial to its end, and reading the result on its card.
import shading { vec2 }
import test_tabs { BrowserTab, css, wait }
import ../helpers/canvas { drag, tap }
import ../helpers/opening { open_page }
import ../helpers/readings { figures, has_saved, saved, shares, tally }
import ../helpers/steps { hurry_to_result, start_trial }
import ../helpers/walls { coated }
import ../helpers/worlds { finished, plan_of }
import ../rules/mural
import ../rules/plan
import ../rules/trial { Trial }

with test_tabs

const right = "You guessed right. Well done!"
const wrong = "That isn't what you guessed, but now you've found out something new!"

fn verdict(tab: BrowserTab) -> List<Text> { tab.texts(css(".result h2, .remark")) }

fn guesses(tab: BrowserTab) -> List<Text> { tab.texts(css(".result .guess")) }

fn scores(tab: BrowserTab) -> List<Text> { tab.texts(css(".score .percent, .score small")) }

// What the card should say, by a twin of the page's trial.
fn scores_of(twin: Trial) -> List<Text> {
  [twin.plan.first, twin.plan.second].flat_map(batch => {
    left = twin.world.colony.moths.count(moth => moth.wings().pattern == batch.pattern)
    percent = (F64(left * 100) / F64(batch.count)).round().to_fixed(0)
    lines: List<Text> = [
      "{percent}% survived",
      "{batch.count} released, {batch.count - left} eaten, {left} surviving",
    ]

    lines
  })
}

test "on a sooty trunk, soot is named as safer, a guess of chalk was wrong, and all stands still" {
  set_time_limit(240s)
  tab = open_page()
  tab.click("Coat the whole trunk")
  start_trial(tab, guess: "Chalk moths are safer")
  hurry_to_result(tab)
  twin = finished(coated(:soot), plan.usual)
  expect verdict(tab) == ["Soot moths are safer", wrong] and tab.is_visible("Trial over")
  expect scores(tab) == scores_of(twin)
  expect scores(tab)[..2] == ["100% survived", "300 released, 0 eaten, 300 surviving"]
  bar = tab.attribute(css("[aria-label='Chalk moths that survived']"), "value") else panic("no bar")
  expect scores(tab)[2] == "{bar}% survived"
  expect tally(tab).eaten == twin.world.colony.tally().eaten and tally(tab).released == 600
  expect tab.is_focused(css(".result"))

  at_end = figures(tab)
  tab.press("t")
  wait(2s)
  expect figures(tab) == at_end and tab.count(css(".found")) == 0
  expect verdict(tab) == ["Soot moths are safer", wrong]
}

test "the result shows what she guessed, and shows it after Try again too" {
  set_time_limit(240s)
  tab = open_page()
  tab.click("Coat the whole trunk")
  start_trial(tab, guess: "Chalk moths are safer")
  for chalk in ["15% survived", "14% survived"] {
    hurry_to_result(tab)
    expect verdict(tab) == ["Soot moths are safer", wrong]
    expect tab.texts(css(".score .percent")) == ["100% survived", chalk]
    expect guesses(tab) == ["Your guess: Chalk moths are safer"]
    tab.click("Try again")
  }
}

test "the order, the guess, the speed, the colony and a bird's eyes change no figure" {
  set_time_limit(480s)
  tab = open_page()
  start_trial(tab, chosen: plan_of((:soot, 300), (:chalk, 300), 7), guess: "Soot moths are safer")
  wait(71500ms)
  expect tab.is_visible("Trial, daytime")
  wait(700ms)
  first = scores(tab)
  expect first == scores_of(finished(mural.painted(), plan_of((:soot, 300), (:chalk, 300), 7)))
  tab.click("Back to the colony")
  tab.press("f")
  wait(14400ms)
  expect tab.is_visible("Day 2, daytime")

  tab.reload()
  tab.set_frame_rate(13)
  start_trial(tab, chosen: plan_of((:chalk, 300), (:soot, 300), 7))
  tab.press("f")
  wait(8s)
  tab.press("p")
  tab.click(css(".hunter", showing: "Robin"))
  wait(1s)
  hurry_to_result(tab)
  expect scores(tab) == first[2..] + first[..2]

  tab.click("Try again")
  expect tab.is_visible("300 chalk against 300 soot, luck 8")
  expect tab.attribute("Fast forward", "aria-pressed") == "false"
}

test "Try again keeps the guess, goes from luck 99 to 1, and leaves the colony its speed" {
  set_time_limit(240s)
  tab = open_page()
  tab.click("Coat the whole trunk")
  tab.click("Pause")
  start_trial(tab, chosen: plan_of((:clay, 50), (:soot, 50), 99), guess: "Soot moths are safer")
  hurry_to_result(tab)
  tab.click("Try again")
  hurry_to_result(tab)
  expect tab.is_visible("Luck 1") and verdict(tab) == ["Soot moths are safer", right]
  expect scores(tab) == scores_of(finished(coated(:soot), plan_of((:clay, 50), (:soot, 50), 1)))

  tab.click("Back to the colony")
  expect tab.attribute("Pause", "aria-pressed") == "true"
}

test "a colony that was put aside at dusk goes on just like one that had no trial" {
  set_time_limit(480s)
  var endings = List<List<Text>>()
  for has_trial in [true, false] {
    tab = open_page()
    tab.press("p")
    at_first = shares(tab)
    drag(tab, [vec2(100, 200), vec2(100, 900)])
    painting = saved(tab)
    tab.press("f")
    wait(6500ms)
    tab.press("p")
    at_dusk = figures(tab)
    expect tab.is_visible("Day 1, dusk") and 2000 <= tally(tab).flying < 3000
    if has_trial {
      start_trial(tab)
      drag(tab, [vec2(300, 500), vec2(900, 500)])
      for keys in ["shift+d", "ctrl+z"] { tab.press(keys) }
      hurry_to_result(tab)
      tab.click("Back to the colony")
      expect figures(tab) == at_dusk and tab.attribute("Pause", "aria-pressed") == "true"
    }

    tab.press("f")
    wait(14400ms)
    tab.press("p")
    endings.push(figures(tab))
    expect tab.is_visible("Day 2, dusk") and has_saved(tab, painting)
    tab.click("Undo")
    expect shares(tab) == at_first and tab.is_disabled("Undo")
    tab.close()
  }

  expect endings[0] == endings[1]
}

// Ends a pause with a tap, once the moths have settled, and returns what the tap says.
fn tap_by_night(tab: BrowserTab, x: F32) -> List<Text> {
  tab.press("f")
  wait(5s)
  tab.press("p")
  tap(tab, vec2(x, 800))
  wait(300ms)
  expect tab.attribute("Pause", "aria-pressed") == "false"
  tab.texts(css(".found"))
}

test "a tap disturbs a trial only if it startles a moth, and then there's no verdict" {
  set_time_limit(480s)
  tab = open_page()
  tab.click("Coat the whole trunk")
  start_trial(tab, guess: "Soot moths are safer")
  expect tap_by_night(tab, -150) == ["None here"]
  hurry_to_result(tab)
  expect verdict(tab) == ["Soot moths are safer", right]
  expect scores(tab) == scores_of(finished(coated(:soot), plan.usual))

  tab.click("Try again")
  expect tap_by_night(tab, 540) == ["{tally(tab).flying} moths!"]
  hurry_to_result(tab)
  expect verdict(tab) == ["Disturbed", "A tap startled some moths, so this wasn't a fair test."]
  expect guesses(tab).is_empty()
  eaten = tally(tab).eaten
  expect tab.texts(css(".score small")) == [
    "300 released, 0 eaten, 300 surviving",
    "300 released, {eaten} eaten, {300 - eaten} surviving",
  ]

  tab.click("Try again")
  hurry_to_result(tab)
  expect verdict(tab) == ["Soot moths are safer", right]
  expect guesses(tab) == ["Your guess: Soot moths are safer"]
  expect tab.texts(css(".results strong"))
    == ["Soot moths are safer", "Disturbed", "Soot moths are safer"]
}

test "a child who guessed that it's too close to call can be right" {
  set_time_limit(240s)
  tab = open_page()
  tab.click("Coat the whole trunk")
  start_trial(tab, chosen: plan_of((:clay, 50), (:chalk, 50), 1))
  hurry_to_result(tab)
  expect verdict(tab) == ["Too close to call", right]
  expect guesses(tab) == ["Your guess: Too close to call"]
}
