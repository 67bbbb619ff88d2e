// The painting that's on the trunk when the page opens.
import shading { Vec2, mix, vec2 }
import ./bark { Bark, Stroke }
import ./camouflage { Pattern }

pub fn painted() -> Bark {
  var wall = Bark.bare()
  sweep(edit wall, :chalk, [vec2(1120, 250), vec2(900, 380), vec2(720, 40)], 120, 60)
  sweep(edit wall, :soot, [vec2(1060, 1020), vec2(820, 860), vec2(980, 600)], 190, 70)
  sweep(edit wall, :stripes, [vec2(-40, 850), vec2(560, 920), vec2(770, 500)], 115, 50)
  sweep(edit wall, :clay, [vec2(330, 620), vec2(400, 560), vec2(460, 440)], 95, 60)
  sweep(edit wall, :lichen, [vec2(60, 300), vec2(130, 90), vec2(370, 150)], 125, 85)
  dab(edit wall, :lichen, vec2(300, 330), 52)
  dab(edit wall, :lichen, vec2(510, 230), 36)
  dab(edit wall, :lichen, vec2(560, 960), 60)
  wall
}

fn dab(edit wall: Bark, pattern: Pattern, at: Vec2, radius: F32) {
  wall.paint(Stroke { pattern, from: at, to: at, radius, fray: 0.7 })
}

// Paints from the curve's first point to its last, bending toward the one between.
fn sweep(edit wall: Bark, pattern: Pattern, curve: [Vec2; 3], first_radius: F32, last_radius: F32) {
  fray: F32 = if pattern == :stripes { 0.2 } else { 0.6 }
  var from = curve[0]
  for k in 1..=24 {
    t = F32(k) / 24
    to = curve[0].mix(curve[1], t).mix(curve[1].mix(curve[2], t), t)
    radius = mix(first_radius, last_radius, t)
    wall.paint(Stroke { pattern, from, to, radius, fray, is_first: k == 1 })

    from = to
  }
}
