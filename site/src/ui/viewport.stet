// Which part of the world the canvas shows. Until someone zooms, the trunk just fills its height.
import shading { Camera2d, Vec2, vec2 }
import extra/gestures { Motion }
import extra/zoomable/zoom { Extent, Zoom, point_at }
import ../rules/bark

// How many times larger the trunk can be made than it is at first.
const max_enlargement = 6.0

// How much forest there is to move over, on each side of the trunk.
const margin: F32 = 230.0
const whole: Vec2 = bark.size + vec2(margin * 2, 0)

// The width and the height are in pixels. `zoom` is none until someone moves the view, and at a
// scale of 1 it shows the whole tree.
pub data Viewport { zoom: Zoom? = none, width: F64, height: F64 }

// This is over 1 in a window that's too narrow for the whole tree at its full height.
fn Viewport.first_scale(self) -> F64 { max(@height * F64(whole.x / whole.y) / @width, 1.0) }

fn Viewport.max_scale(self) -> F64 { @first_scale() * max_enlargement }

fn Viewport.lens(self) -> Zoom { @zoom else Zoom.new(scale: @first_scale()) }

pub fn Viewport.can_zoom_in(self) -> Bool { @lens().scale < @max_scale() }

pub fn Viewport.can_zoom_out(self) -> Bool { @lens().scale > 1.0 }

fn Viewport.across(self) -> Extent {
  Extent.new(@width, min(@height * F64(whole.x / whole.y), @width))
}

fn Viewport.down(self) -> Extent { Extent.new(@height, @height / @first_scale()) }

pub fn Viewport.place_at(self, x: F64, y: F64) -> Vec2 {
  lens = @lens()
  across = point_at(x, lens.x, lens.scale, @across())
  down = point_at(y, lens.y, lens.scale, @down())
  vec2(F32(across), F32(down)) * whole - vec2(margin, 0)
}

pub fn Viewport.camera(self) -> Camera2d {
  top_left = @place_at(0.0, 0.0)
  Camera2d { top_left, size: @place_at(@width, @height) - top_left }
}

pub fn Viewport.zoom_after(self, motion: Motion) -> Zoom {
  var moved = @lens()
  moved.follow(motion, @across(), @down(), @max_scale())
  moved
}
