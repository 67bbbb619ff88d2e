// Draws the whole world, from far to near.
import browser
import gpu
import graphics { Frame, RenderPass }
import shading { Camera2d, black, rgba }
import ../rules/bark { Bark }
import ../rules/bird { Bird, Species }
import ../rules/branches
import ../rules/moth { Moth }
import ../rules/world { World }
import ./birds { Pose }
import ./boughs
import ./eyesight { Eyesight }
import ./forest
import ./light { Light }
import ./marks { Ring }
import ./moths { Figure }
import ./thoughts
import ./trail { Trail }
import ./trunk

// The GPU keeps a copy of the bark, which is sent again only when the paint has changed.
// `eyesight` keeps itself up to date.
pub type Scene { tiles: gpu.Buffer<trunk.Tile>, changes: Int, eyesight: Eyesight = Eyesight() }

pub fn Scene.new(wall: Bark) -> Scene {
  Scene { tiles: trunk.tiles_of(wall), changes: wall.changes }
}

// With `eyes`, it draws what that bird sees.
pub fn Scene.draw(
  edit self,
  canvas: HTMLCanvasElement,
  world: World,
  camera: Camera2d,
  eyes: Species?,
) {
  if @changes != world.bark.changes {
    (@tiles, @changes) = (trunk.tiles_of(world.bark), world.bark.changes)
  }

  // Edges are softened over the width of one pixel.
  blur = camera.size.y / F32(canvas.height)
  light = Light.at(world.time)
  Frame.new(canvas).render_to_screen(black, (edit pass) => {
    pass.camera = camera
    draw_tree(edit pass, @tiles, light, blur)
    if eyes is some(species) {
      bird = world.birds[Int(species)]
      noticed = figures(world, moth => @eyesight.makes_out(bird, moth, world.bark))
      draw_as_seen_by(edit pass, bird, noticed, light, blur)
    } else {
      moths.draw(edit pass, figures(world, moth => moth.is_resting()), light, blur)
    }

    moths.draw(edit pass, figures(world, moth => not moth.is_resting()), light, blur)
    Trail { rings, badges } = Trail.of(world)
    marks.draw(edit pass, marks.ripples(world) + rings, blur)
    marks.draw_badges(edit pass, badges, blur)
    birds.draw(edit pass, world.birds, light, blur)
    thoughts.draw(edit pass, world.birds, light.time, blur)
  })
}

fn draw_tree(edit pass: RenderPass, tiles: gpu.Buffer<trunk.Tile>, light: Light, blur: F32) {
  pass.fill(pixel => {
    if trunk.solidity(pixel.position_2d()) == 1 { return black }
    forest.color_at(pixel.position_2d(), light, blur)
  })

  pass.draw_quads(
    gpu.Buffer.of(branches.all),
    :premultiplied,
    branch => boughs.quad(branch),
    (pixel, branch) => boughs.color_at(branch, pixel.position_2d(), light, blur),
  )
  pass.fill_with_alpha(:premultiplied, pixel => {
    at = pixel.position_2d()
    trunk.color_at(tiles.items(), at, blur) * light.on_trunk(at).opaque()
  })
}

fn figures(world: World, is_shown: fn(Moth) -> Bool) -> List<Figure> {
  world.colony.moths.filter_map(moth => if is_shown(moth) { Figure.of(moth) } else { none })
}

// To a bird, the trunk is a dim background, and the moths that it can't make out aren't there.
fn draw_as_seen_by(
  edit pass: RenderPass,
  bird: Bird,
  noticed: List<Figure>,
  light: Light,
  blur: F32,
) {
  pass.fill_with_alpha(:multiply, _ => rgba(0.3, 0.3, 0.42, 1))
  moths.draw(edit pass, noticed, light, blur)
  rings = noticed.map(moth => Ring { at: moth.at, radius: 15, width: 1.5, opacity: 0.7 })
  marks.draw(edit pass, rings + [Ring { at: Pose.of(bird, light.time).at, radius: 58 }], blur)
}
