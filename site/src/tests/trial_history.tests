// The results of past trials, which the notebook keeps.
import test_tabs { BrowserTab, css, wait }
import ../helpers/opening { open_page }
import ../helpers/steps { hurry_to_result, start_over, start_trial }
import ../helpers/walls { coated }
import ../helpers/worlds { finished, plan_of }
import ../rules/camouflage { Pattern }
import ../rules/outcome { Outcome }
import ../rules/plan

with test_tabs

fn lucks(tab: BrowserTab) -> List<Text> { tab.texts(css("aside .results small")) }

// The paints in a result's picture. The newest is 1.
fn paints_in_picture(tab: BrowserTab, place: Int) -> List<Pattern> {
  Pattern.all.filter(pattern => {
    tab.attribute(css(".results li:nth-child({place}) path.{pattern.name}"), "d") != ""
  })
}

test "the notebook shows a trial on chalk, with a pale picture, above one on soot" {
  set_time_limit(480s)
  tab = open_page()
  for paint in ["Soot", "Chalk"] {
    tab.click(paint)
    tab.click("Coat the whole trunk")
    start_trial(tab, guess: "Chalk moths are safer")
    hurry_to_result(tab)
    tab.click("Back to the colony")
  }

  soot_on_chalk = Outcome.of(finished(coated(:chalk), plan.usual)).first.percent()
  chalk_on_soot = Outcome.of(finished(coated(:soot), plan.usual)).second.percent()
  expect tab.texts(css(".results p > *")) == [
    "Chalk moths are safer",
    "Luck 1",
    "300 soot",
    "{soot_on_chalk}% survived",
    "300 chalk",
    "100% survived",
    "Soot moths are safer",
    "Luck 1",
    "300 soot",
    "100% survived",
    "300 chalk",
    "{chalk_on_soot}% survived",
  ]

  for _ in 0..2 {
    expect paints_in_picture(tab, 1) == [:chalk] and paints_in_picture(tab, 2) == [:soot]
    tab.reload()
  }
}

test "it keeps the last six that were finished, through a reload, until Start over gets a yes" {
  set_time_limit(480s)
  tab = open_page()
  start_trial(tab, chosen: plan_of((:soot, 50), (:chalk, 50), 1))
  for _ in 0..7 {
    hurry_to_result(tab)
    tab.click("Try again")
  }

  wait(1s)
  tab.click("Stop")
  start_trial(tab)
  wait(1s)
  picture = css(".results li:last-child path:last-child")
  clay = tab.attribute(picture, "d")
  tab.reload()
  wait(300ms)
  six = List.filled_by(6, k => "Luck {7 - k}")
  expect tab.is_visible("Day 1, daytime") and lucks(tab) == six
  expect tab.attribute(picture, "d") == clay and clay != "" and lucks(open_page()) == []

  tab.click("Start over")
  expect tab.has_text(css("dialog"), "Any trial will end, and all trial results will be cleared.")
  tab.click("Cancel")
  expect lucks(tab) == six
  start_over(tab)
  expect lucks(tab) == []
  tab.reload()
  expect lucks(tab) == []
}

test "trials go on when what was saved is damaged, and there's no room to save more" {
  set_time_limit(240s)
  tab = open_page()
  tab.store(:tab, "trials", `{"entries": [{"sketch": {"patterns": ["soot"]}}]}`)
  batch = `{"pattern": "soot", "count": 50}`
  tab.store(:tab, "trial choices", "\{\"first\": {batch}, \"second\": {batch}, \"luck\": 1}")
  tab.reload()
  tab.set_frame_rate(10)
  tab.set_storage_full(true)
  start_trial(tab, chosen: plan_of((:soot, 50), (:chalk, 50), 1))
  hurry_to_result(tab)
  tab.click("Try again")
  hurry_to_result(tab)
  expect lucks(tab) == ["Luck 2", "Luck 1"]
}
