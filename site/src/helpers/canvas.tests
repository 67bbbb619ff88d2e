// Pointing at the canvas and looking at its picture. A `place` is in the trunk's units.
import shading { Vec2 }
import test_tabs { BrowserTab, TestColor, css, wait }

// Until someone zooms, the trunk's middle is at the canvas's, and its 1,000 units fill the height.
fn pixel_of(tab: BrowserTab, place: Vec2) -> (F64, F64) {
  box = tab.bounding_box(css("canvas"))
  scale = box.height.round() / 1000.0  // The page measures its canvas in whole pixels.
  (box.width / 2.0 + (F64(place.x) - 540.0) * scale, F64(place.y) * scale)
}

pub fn point(tab: BrowserTab, place: Vec2) {
  (x, y) = pixel_of(tab, place)
  tab.point_at(css("canvas"), x, y)
}

pub fn tap(tab: BrowserTab, place: Vec2) {
  (x, y) = pixel_of(tab, place)
  tap_pixel(tab, x, y)
}

pub fn tap_pixel(tab: BrowserTab, x: F64, y: F64) {
  tab.point_at(css("canvas"), x, y)
  tab.pointer_down()
  tab.pointer_up()
}

pub fn drag(tab: BrowserTab, path: [Vec2]) {
  point(tab, path[0])
  tab.pointer_down()
  for place in path[1..] { point(tab, place) }
  tab.pointer_up()
}

// The tests' GPU is slow, so it draws only when there's something to look for.
pub fn draw(tab: BrowserTab) {
  tab.set_gpu_drawing(true)
  wait(200ms)
}

pub fn run_unseen(tab: BrowserTab, time: Duration) {
  tab.set_gpu_drawing(false)
  wait(time)
}

pub fn color_of(tab: BrowserTab, place: Vec2) -> TestColor {
  (x, y) = pixel_of(tab, place)
  tab.color_at(css("canvas"), x, y)
}
