// Helpers for the tests that look at the picture. They take places on the bark, and not pixels.
import shading { Vec2 }
import test_tabs { BrowserTab, TestColor, css, open_blank_tab, open_tab, wait }

pub fn open_world() -> BrowserTab {
  tab = open_blank_tab()
  tab.add_gpu()
  tab.resize(1060, 560)
  tab.set_gpu_drawing(false)
  tab.visit("/")
  tab.set_frame_rate(10)
  tab
}

// With no GPU, which is much quicker.
pub fn open_page() -> BrowserTab {
  tab = open_tab("/")
  tab.set_frame_rate(10)
  wait(300ms)
  tab
}

// The tests' GPU is slow, so it draws only when there's something to look for.
pub fn draw(tab: BrowserTab) {
  tab.set_gpu_drawing(true)
  wait(200ms)
}

pub fn run_unseen(tab: BrowserTab, time: Duration) {
  tab.set_gpu_drawing(false)
  wait(time)
}

// Until someone zooms, the trunk's middle is at the canvas's, and its 1,000 units fill the height.
pub fn pixel_of(tab: BrowserTab, place: Vec2) -> (F64, F64) {
  box = tab.bounding_box(css("canvas"))
  scale = box.height.round() / 1000.0  // The page measures its canvas in whole pixels.
  (box.width / 2.0 + (F64(place.x) - 540.0) * scale, F64(place.y) * scale)
}

pub fn color_of(tab: BrowserTab, place: Vec2) -> TestColor {
  (x, y) = pixel_of(tab, place)
  tab.color_at(css("canvas"), x, y)
}

pub fn point(tab: BrowserTab, place: Vec2) {
  (x, y) = pixel_of(tab, place)
  tab.point_at(css("canvas"), x, y)
}

pub fn tap(tab: BrowserTab, place: Vec2) {
  point(tab, place)
  tab.pointer_down()
  tab.pointer_up()
}

// How much there is of each paint, once the painting has had time to be saved.
pub fn shares(tab: BrowserTab) -> List<Text> {
  wait(600ms)
  tab.texts(css(".kinds td:nth-child(2)"))
}
