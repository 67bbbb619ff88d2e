// Draws the whole world, from far to near.
import browser
import gpu
import graphics { Frame, RenderPass }
import shading { Camera2d, black, rgba, vec2 }
import ../rules/bark { Bark }
import ../rules/bird { Bird, Species }
import ../rules/branches
import ../rules/moth { Moth }
import ../rules/world { World }
import ./birds { Pose }
import ./boughs
import ./forest
import ./light { Light }
import ./marks { Ring }
import ./moths { Figure }
import ./thoughts { Thought }
import ./trunk

// The GPU keeps a copy of the bark, which is sent again only when there has been another stroke.
pub type Scene { tiles: gpu.Buffer<trunk.Tile>, strokes: Int }

pub fn Scene.new(wall: Bark) -> Scene {
  Scene { tiles: trunk.tiles_of(wall), strokes: wall.strokes }
}

// With `eyes`, it draws what that bird sees.
pub fn Scene.draw(
  edit self,
  canvas: HTMLCanvasElement,
  world: World,
  camera: Camera2d,
  eyes: Species?,
) {
  if @strokes != world.bark.strokes { self = Scene(world.bark) }

  // Edges are softened over the width of one pixel.
  blur = camera.size.y / F32(canvas.height)
  light = Light.at(world.time)
  Frame.new(canvas).render_to_screen(black, (edit pass) => {
    pass.camera = camera
    draw_tree(edit pass, @tiles, light, blur)
    if eyes is some(species) {
      draw_as_seen_by(edit pass, world.birds[Int(species)], world, light, blur)
    } else {
      draw_moths(edit pass, figures(world, moth => moth.is_resting()), light, blur)
    }

    draw_moths(edit pass, figures(world, moth => not moth.is_resting()), light, blur)
    marks.draw(edit pass, marks.ripples(world) + marks.search(world), blur)
    draw_birds(edit pass, world.birds, light, blur)
    draw_thoughts(edit pass, world.birds, light.time, blur)
  })
}

fn draw_tree(edit pass: RenderPass, tiles: gpu.Buffer<trunk.Tile>, light: Light, blur: F32) {
  pass.fill(pixel => {
    if trunk.catches_shadow(pixel.position_2d()) == 1 { return black }
    forest.color_at(pixel.position_2d(), light, blur)
  })

  pass.draw_quads(
    gpu.Buffer.of(branches.all),
    :premultiplied,
    branch => boughs.quad(branch),
    (pixel, branch) => boughs.color_at(branch, pixel.position_2d(), light, blur),
  )
  pass.fill_with_alpha(:premultiplied, pixel => {
    at = pixel.position_2d()
    trunk.color_at(tiles.items(), at, blur) * light.on_trunk(at).opaque()
  })
}

fn figures(world: World, is_shown: fn(Moth) -> Bool) -> List<Figure> {
  world.colony.moths.filter_map(moth => if is_shown(moth) { Figure.of(moth) } else { none })
}

// To a bird, the trunk is a dim background, and the moths that it can't make out aren't there.
fn draw_as_seen_by(edit pass: RenderPass, bird: Bird, world: World, light: Light, blur: F32) {
  pass.fill_with_alpha(:multiply, _ => rgba(0.3, 0.3, 0.42, 1))
  noticed = figures(world, moth => bird.would_notice(moth, world.bark))
  draw_moths(edit pass, noticed, light, blur)
  rings = noticed.map(moth => Ring { at: moth.at, radius: 15, width: 1.5, opacity: 0.7 })
  marks.draw(edit pass, rings + [Ring { at: Pose.of(bird, light.time).at, radius: 58 }], blur)
}

fn draw_moths(edit pass: RenderPass, list: List<Figure>, light: Light, blur: F32) {
  items = gpu.Buffer.of(list)
  pass.draw_quads(
    items,
    :alpha,
    moth => light.shadow_of(moth.quad(), 0.8 + moth.lift * 11),
    (pixel, moth) => {
      moth.shadow_at(pixel.uv, blur) * trunk.catches_shadow(pixel.position_2d())
    },
  )
  pass.draw_quads(
    items,
    :premultiplied,
    moth => moth.quad(),
    (pixel, moth) => {
      moth.color_at(
        pixel.uv,
        light.on_trunk(pixel.position_2d()).mix(light.in_air(), moth.lift),
        blur,
      )
    },
  )
}

fn draw_birds(edit pass: RenderPass, flock: [Bird], light: Light, blur: F32) {
  poses = gpu.Buffer.of(flock.map(bird => Pose.of(bird, light.time)))
  pass.draw_quads(
    poses,
    :alpha,
    pose => light.shadow_of(pose.quad(), 6 + pose.spread * 20),
    (pixel, pose) => {
      black.with_alpha(
        pose.color_at(pixel.uv, 5).a * 0.5 * trunk.catches_shadow(pixel.position_2d())
      )
    },
  )
  draw_moths(edit pass, flock.filter_map(bird => mouthful(bird, light.time)), light, blur)
  pass.draw_quads(
    poses,
    :premultiplied,
    pose => pose.quad(),
    (pixel, pose) => pose.color_at(pixel.uv, blur) * light.in_air().opaque(),
  )
}

fn mouthful(bird: Bird, time: F32) -> Figure? {
  :swallowing(wings) = bird.activity else return none
  moth = Figure.still(wings, Pose.of(bird, time).beak(), vec2(-bird.facing, 0))
  Figure { ..moth, lift: 1, size: moth.size * (1.4 - bird.progress().powi(3)) }
}

fn draw_thoughts(edit pass: RenderPass, flock: [Bird], time: F32, blur: F32) {
  pass.draw_quads(
    gpu.Buffer.of(flock.filter_map(bird => Thought.of(bird, time))),
    :premultiplied,
    thought => thought.quad(),
    (pixel, thought) => thought.color_at(pixel.position_2d(), blur),
  )
}
