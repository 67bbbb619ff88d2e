// Draws the whole world, from far to near.
import browser
import graphics { Frame, Sampler, Texture }
import shading { Camera2d, black, transparent }
import ../rules/bark { Bark }
import ../rules/world { World }
import ./forest
import ./light { Light }
import ./trunk

// The trunk costs the most to draw and changes the least, so its picture is kept between frames.
pub type Scene { trunk: Texture, drawn_for: (Camera2d, Int)? = none }

pub fn Scene.new(width: Int = 1, height: Int = 1) -> Scene {
  sampler = Sampler { mipmaps: false }
  Scene {
    trunk: graphics.create_texture_by_drawing(
      width,
      height,
      transparent,
      (edit _) => {},
      sampler: sampler,
    ),
  }
}

pub fn Scene.draw(edit self, canvas: HTMLCanvasElement, world: World, camera: Camera2d) {
  if (@trunk.width, @trunk.height) != (canvas.width, canvas.height) {
    self = Scene(canvas.width, canvas.height)
  }

  blur = camera.size.y / F32(canvas.height)
  light = Light.at(world.time)
  @refresh_trunk(world.bark, camera, blur)
  Frame.new(canvas).render_to_screen(black, (edit pass) => {
    pass.camera = camera
    pass.fill(pixel => {
      wood = @trunk.load(pixel.column(), pixel.row())
      lit = wood.rgb() * light.on_trunk(pixel.position_2d())
      if wood.a == 1 { return lit }
      lit + forest.color_at(pixel.position_2d(), light, blur) * (1 - wood.a)
    })
  })
}

fn Scene.refresh_trunk(edit self, wall: Bark, camera: Camera2d, blur: F32) {
  if @drawn_for == (camera, wall.strokes) { return }

  @drawn_for = (camera, wall.strokes)
  tiles = trunk.tiles_of(wall)
  @trunk.redraw(transparent, (edit pass) => {
    pass.camera = camera
    pass.fill_with_alpha(
      :replace,
      pixel => trunk.color_at(tiles.items(), pixel.position_2d(), blur),
    )
  })
}
