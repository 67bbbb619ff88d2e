// The light through the day. Bark and moths get exactly the same light, so it gives no moth away.
import shading { Quad, Rgb, Vec2, mix, noise, rgb, saturate, sin, smoothstep, sqrt, srgb, vec2 }
import ../rules/bark
import ../rules/day

// `slant` runs from -1, when the light comes from the left, to 1. `night` runs from 0 to 1.
pub data Hour { sun: Rgb, shade: Rgb, zenith: Rgb, horizon: Rgb, slant: F32, night: F32 }
pub Hour is vector

const sunrise = Hour {
  sun: rgb(1.0, 0.62, 0.45),
  shade: rgb(0.46, 0.44, 0.58),
  zenith: srgb(0x8f9fd8),
  horizon: srgb(0xffc9a0),
  slant: -1,
  night: 0.1,
}

const morning = Hour {
  sun: rgb(0.85, 0.8, 0.6),
  shade: rgb(0.7, 0.74, 0.78),
  zenith: srgb(0x9fd8ee),
  horizon: srgb(0xf2f6c4),
  slant: -0.6,
  night: 0,
}

const afternoon = Hour { ..morning, sun: rgb(0.95, 0.82, 0.58), slant: 0.6 }

const sunset = Hour {
  sun: rgb(1.15, 0.56, 0.24),
  shade: rgb(0.44, 0.36, 0.52),
  zenith: srgb(0x6a5aa8),
  horizon: srgb(0xff9d5c),
  slant: 1,
  night: 0.2,
}

const twilight = Hour {
  sun: rgb(0.42, 0.22, 0.26),
  shade: rgb(0.15, 0.15, 0.42),
  zenith: srgb(0x342a70),
  horizon: srgb(0xe0708a),
  slant: 0.9,
  night: 0.6,
}

const midnight = Hour {
  sun: rgb(0.17, 0.33, 0.66),
  shade: rgb(0.08, 0.17, 0.52),
  zenith: srgb(0x0b1238),
  horizon: srgb(0x2c4a86),
  slant: 0.7,
  night: 1,
}

// The light at each of these seconds of the day. It's blended in between.
const hours: [(F64, Hour); _] = [
  (0.0, sunrise), (7.0, morning), (39.0, afternoon), (46.0, sunset), (52.0, twilight),
  (60.0, midnight), (67.0, midnight), (day.length, sunrise),
]

// `time` is for things that sway and flicker. It starts again now and then, as an F32 is short.
pub data Light { hour: Hour, time: F32 }

pub fn Light.at(time: F64) -> Light {
  second = time.floor_mod(day.length)
  next = hours.find_where(((begins, _)) => begins > second) else hours.size - 1
  ((from, earlier), (to, later)) = (hours[next - 1], hours[next])
  Light {
    hour: earlier + (later - earlier) * smoothstep(F32(from), F32(to), F32(second)),
    time: F32(time.floor_mod(day.length * 50.0)),
  }
}

// The trunk is round, and the sun reaches it through leaves that stir.
pub fn Light.on_trunk(self, at: Vec2) -> Rgb {
  around = (at.x / bark.size.x - 0.5) * 1.9
  front = sqrt(saturate(1 - around * around))
  stir = vec2(sin(@time * 0.7 + at.y * 0.01), sin(@time * 0.53)) * 0.08
  dapple = smoothstep(0.35, 0.75, noise(at.rotate(vec2(0.005, 0.004)) + stir + @hour.slant))
  sunlit = saturate(front * 0.7 + around * @hour.slant * 0.55) * mix(0.35, 1.15, dapple)
  @hour.shade * mix(0.3, 1, front) + @hour.sun * sunlit
}

// Things in the air catch more light than the trunk does, above all after sunset.
pub fn Light.in_air(self) -> Rgb {
  @hour.shade + @hour.sun * 0.55 + rgb(0.62, 0.64, 0.4) * smoothstep(0, 0.6, @hour.night)
}

// A shadow slips out from under a thing as it rises off the bark.
pub fn Light.shadow_of(self, quad: Quad, height: F32) -> Quad {
  Quad { ..quad, center: quad.center + vec2(-@hour.slant, 1) * height }
}
