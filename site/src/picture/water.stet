// The sea, with the sediment that's sinking through it.
import shading { Rgb, Rgba, Vec2, exp, floor, noise, random, sin, smoothstep, srgb, vec2, white }
import ../view { View }
import ./daylight { Daylight }

const shallow = srgb(0x35b3cf)
const deep = srgb(0x0b5288)

// `level` is how far down the window the surface is. `silt` is clear when nothing is settling.
pub data Water { level: F32, silt: Rgba }

// What's seen at a point that has `sky` behind it.
pub fn Water.over(self, sky: Rgb, at: Vec2, view: View, day: Daylight) -> Rgb {
  waves = sin(at.x * 0.11 + day.time * 1.7) * 0.5 + sin(at.x * 0.047 - day.time * 1.1) * 0.6
  depth = at.y - @level - waves
  if depth < -1 { return sky }

  beams = noise(vec2((at.x + depth * 0.5) * 0.07, day.time * 0.5)) * exp(-depth / 30)
  color = (deep.mix(shallow, exp(-depth / 22)) * (0.85 + 0.45 * beams))
    .mix(@silt.rgb(), @silt.a * specks(at, day.time))
    .mix(white, smoothstep(1.8, 0.4, depth) * 0.6)
  sky.mix(color * day.light.mix(white, 0.3), view.coverage(depth))
}

fn specks(at: Vec2, time: F32) -> F32 {
  sinking = vec2(at.x + sin(at.y * 0.2 + time) * 1.5, at.y - time % 600 * 7) / 8
  cell = sinking.map(floor)
  seed = (cell.x + cell.y * 727).to_int_clamped(-999_999, 999_999)
  center = cell + vec2(0.2 + 0.6 * random(seed), 0.2 + 0.6 * random(seed + 300))
  smoothstep(0.17, 0.06, (sinking - center).length())
}
