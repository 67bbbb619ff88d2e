// Reading back what the page says, and what it has saved.
import shading { Vec2 }
import test_tabs { BrowserTab, css, wait }
import ../rules/world { World }

pub fn flying(tab: BrowserTab) -> Int {
  wait(300ms)
  tab.texts(css(".sum dd"))[1].replace(",", "").to_int() else panic("a count")
}

// How much there is of each paint, once the painting has had time to be saved.
pub fn shares(tab: BrowserTab) -> List<Text> {
  wait(600ms)
  tab.texts(css(".kinds td:nth-child(2)"))
}

// The notebook's sum, table and birds, and the shapes in its chart.
pub fn figures(tab: BrowserTab) -> List<Text> {
  wait(400ms)
  bands = List.filled_by(tab.count(css("aside polygon")), k => {
    tab.attribute(css("aside polygon:nth-of-type({k + 1})"), "points") else ""
  })

  tab.texts(css("aside .sum dd, aside .kinds td, aside .hunter, main > header strong")) + bands
}

// What the tab has saved gives the painting patch for patch.
pub fn saved(tab: BrowserTab) -> Text {
  wait(600ms)
  tab.stored(:tab, "painting") else panic("nothing is saved")
}

// This keeps two whole paintings out of a failure's report.
pub fn has_saved(tab: BrowserTab, painting: Str) -> Bool { saved(tab) == painting }

// T taps the middle of the view, so its count tells where that is, and what's resting there.
pub fn expect_tap_like(tab: BrowserTab, twin: World, place: Vec2) {
  tab.press("t")
  wait(200ms)
  hiding = twin.colony.moths.count(moth => moth.rests_within(place, 130))
  expect tab.texts(css(".found")) == ["{hiding} moths!"]
}
