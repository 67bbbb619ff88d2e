// What a child does with the buttons, the keys and the trial's form.
import test_tabs { BrowserTab, becomes_true, css, role, wait }
import ../rules/plan { Plan }

pub fn start_over(tab: BrowserTab) {
  tab.click("Start over")
  tab.click("Wash it away")
}

// Shift stays down from the first letter to the last.
pub fn paint_with_keys(tab: BrowserTab, letters: Str) {
  tab.key_down("shift")
  for letter in letters.chars {
    tab.press("{letter}")
    tab.key_repeat("shift")
    wait(100ms)
  }

  tab.key_up("shift")
}

const fields: List<Text> = [
  "First pattern",
  "How many of the first",
  "Second pattern",
  "How many of the second",
  "Luck number",
]

pub fn choices(tab: BrowserTab) -> List<Text> { fields.map(field => tab.value(field)) }

pub fn fill_in(tab: BrowserTab, chosen: Plan) {
  (first, second) = (chosen.first, chosen.second)
  values: List<Text> = [
    first.pattern.name,
    "{first.count}",
    second.pattern.name,
    "{second.count}",
    "{chosen.luck}",
  ]
  for k, field in fields { tab.type(field, values[k]) }
}

pub fn start_trial(tab: BrowserTab, chosen: Plan = plan.usual, guess: Str = "Too close to call") {
  tab.click("Set up a field trial")
  fill_in(tab, chosen)
  tab.click(role(:radio, guess))
  tab.click("Start the trial")
}

// A trial takes 14.4 seconds in fast forward.
pub fn hurry_to_result(tab: BrowserTab) {
  tab.press("f")
  expect becomes_true(15s, () => tab.count(css(".result")) == 1)
}
