// A place on the canvas where she's pointing, whether with the pointer or with the keys' cross.
import shading { Vec2 }
import ./viewport { Viewport }

const steps_from_top_to_bottom = 50.0

pub table Way | letter: Str | dx: F64 | dy: F64 {
  up          | "w"         | 0.0     | -1.0
  left        | "a"         | -1.0    | 0.0
  down        | "s"         | 0.0     | 1.0
  right       | "d"         | 1.0     | 0.0
}

// These are shares of the canvas's width and height, so it stays in view through a zoom or a
// resize.
pub data Aim { x: F64 = 0.5, y: F64 = 0.5 }

pub fn Aim.of_pixel(x: F64, y: F64, shown: Viewport) -> Aim {
  Aim { x: x / shown.width, y: y / shown.height }
}

pub fn Aim.moved(self, way: Way, shown: Viewport) -> Aim {
  pixels = shown.height / steps_from_top_to_bottom
  Aim {
    x: (@x + way.dx * pixels / shown.width).clamp(0.0, 1.0),
    y: (@y + way.dy * pixels / shown.height).clamp(0.0, 1.0),
  }
}

pub fn Aim.place(self, shown: Viewport) -> Vec2 {
  shown.place_at(@x * shown.width, @y * shown.height)
}
