// The branches beside the trunk, where the birds sleep in pairs.
import shading { Vec2, sin, vec2 }

// `side` is -1 for a branch that grows to the left, and 1 for the right.
pub data Branch { root: Vec2, side: F32 }

pub const all: [Branch; 3] = [
  Branch { root: vec2(0, 360), side: -1 },
  Branch { root: vec2(1080, 560), side: 1 },
  Branch { root: vec2(0, 800), side: -1 },
]

// The top of the branch, at a distance from the trunk.
pub fn Branch.top(self, distance: F32) -> Vec2 {
  @root + vec2(distance * @side, sin(distance * 0.014 + @root.y) * 9 - distance * 0.27)
}

pub fn roost(bird_number: Int) -> Vec2 {
  all[bird_number / 2].top(60 + F32(bird_number % 2) * 68) - vec2(0, 24)
}
