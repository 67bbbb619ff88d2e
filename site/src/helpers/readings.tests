// Reading back what the page says, and what it has saved.
import shading { Vec2 }
import test_tabs { BrowserTab, css, wait }
import ../rules/colony { Tally }
import ../rules/world { World }

// A figure such as "2,400", which has to have its comma.
pub fn number(text: Str) -> Int {
  value = text.replace(",", "").to_int() else panic("not a number")
  expect text == value.with_commas()
  value
}

// The sum at the top of the notebook.
pub fn tally(tab: BrowserTab) -> Tally {
  ["resting", resting, "flying", in_air, "eaten", eaten, "released", released] =
    tab.texts(css(".sum dt, .sum dd")) else panic("the sum has four figures, each under its label")

  Tally {
    resting: number(resting),
    flying: number(in_air),
    eaten: number(eaten),
    released: number(released),
  }
}

// How many moths are in the air, once the notebook has had time to catch up.
pub fn flying(tab: BrowserTab) -> Int {
  wait(300ms)
  tally(tab).flying
}

pub table Column | place: Int {
  trunk          | 2
  alive          | 3
  eaten          | 4
}

// A column of the notebook's table, which has a row for each pattern.
pub fn by_pattern(tab: BrowserTab, column: Column, within: Str = "aside") -> List<Text> {
  tab.texts(css("{within} .kinds td:nth-child({column.place})"))
}

// How much there is of each paint, once the painting has had time to be saved.
pub fn shares(tab: BrowserTab) -> List<Text> {
  wait(600ms)
  by_pattern(tab, :trunk)
}

// The notebook's sum, table and birds, and the shapes in its chart.
pub fn figures(tab: BrowserTab) -> List<Text> {
  wait(400ms)
  bands = List.filled_by(tab.count(css("aside polygon")), k => {
    tab.attribute(css("aside polygon:nth-of-type({k + 1})"), "points") else ""
  })

  tab.texts(css("aside .sum dd, aside .kinds td, aside .hunter, main > header strong")) + bands
}

// What the tab has saved gives the painting patch for patch.
pub fn saved(tab: BrowserTab) -> Text {
  wait(600ms)
  tab.stored(:tab, "painting") else panic("nothing is saved")
}

// This keeps two whole paintings out of a failure's report.
pub fn has_saved(tab: BrowserTab, painting: Str) -> Bool { saved(tab) == painting }

// Until a bird has pecked, only a tap can have put moths in the air. Returns how many there are.
pub fn expect_count_of_all_that_fly(tab: BrowserTab) -> ignorable Int {
  startled = flying(tab)
  expect tab.texts(css(".found")) == ["{startled} moths!"]
  startled
}

// T taps the middle of the view, so its count tells where that is, and what's resting there.
pub fn expect_tap_like(tab: BrowserTab, twin: World, place: Vec2) {
  tab.press("t")
  wait(200ms)
  hiding = twin.colony.moths.count(moth => moth.rests_within(place, 130))
  expect tab.texts(css(".found")) == ["{hiding} moths!"]
}
