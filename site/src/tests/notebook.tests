// The notebook's figures and its chart, for the colony.
import test_tabs { css, wait }
import ../helpers/opening { open_page }
import ../helpers/readings { by_pattern, number, tally }
import ../helpers/steps { start_over }
import ../helpers/worlds { twin_after }
import ../rules/colony { Tally }

with test_tabs

test "the notebook's figures agree with each other and with the world" {
  set_time_limit(480s)
  tab = open_page()
  expect tally(tab) == Tally { resting: 2400, released: 2400 }
  expect tab.is_visible("2,400 moths are hiding on this tree. Tap it and see!")

  wait(32s)
  expect tab.is_visible("Day 1, dusk")
  expect tab.is_visible("1 night ago") and tab.count(css("aside polygon")) == 6
  Tally { resting, flying, eaten, released } = tally(tab)
  expect flying > 2000 and resting + flying == 2400 and released == 2400 + eaten

  twin = twin_after(32)
  expect eaten == twin.colony.tally().eaten > 0
  expect by_pattern(tab, :alive).map(text => number(text)) == twin.colony.census()
  expect by_pattern(tab, :eaten).map(text => number(text)) == twin.colony.eaten.map(n => Int(n))
  expect tab.texts(css(".hunter .number")).sum(text => number(text)) == eaten
  expect tab.count(css(".catches .clay"))
    == twin.birds.sum(bird => bird.memory.catches.count(caught => caught == :clay))
}

test "the chart's right end says Last dusk, once there has been one" {
  set_time_limit(120s)
  tab = open_page()
  ends = css("aside svg + small span")
  expect tab.texts(ends) == ["At the start"]

  wait(27s)
  expect tab.texts(ends) == ["1 night ago", "Last dusk"]

  start_over(tab)
  wait(500ms)
  expect tab.texts(ends) == ["At the start"]
}
