// Which part of the world the canvas shows. Until someone zooms, the trunk just fills its height.
import shading { Camera2d, Vec2, vec2 }
import extra/gestures { Motion }
import extra/zoomable/zoom { Extent, Zoom, point_at }
import ../rules/bark

pub const max_scale = 6.0

// How much forest there is to move over, on each side of the trunk.
const margin: F32 = 230.0
const whole: Vec2 = bark.size + vec2(margin * 2, 0)

// The width and the height are in pixels.
pub data Viewport { zoom: Zoom, width: F64, height: F64 }

fn Viewport.across(self) -> Extent { Extent.new(@width, @height * F64(whole.x / whole.y)) }

fn Viewport.down(self) -> Extent { Extent.new(@height, @height) }

pub fn Viewport.place_at(self, x: F64, y: F64) -> Vec2 {
  across = point_at(x, @zoom.x, @zoom.scale, @across())
  down = point_at(y, @zoom.y, @zoom.scale, @down())
  vec2(F32(across), F32(down)) * whole - vec2(margin, 0)
}

pub fn Viewport.camera(self) -> Camera2d {
  top_left = @place_at(0.0, 0.0)
  Camera2d { top_left, size: @place_at(@width, @height) - top_left }
}

pub fn Viewport.zoom_after(self, motion: Motion) -> Zoom {
  var moved = @zoom
  moved.follow(motion, @across(), @down(), max_scale)
  moved
}
