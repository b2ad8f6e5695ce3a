// The salt, whose bands are carried along as it flows, and so crumple up inside the domes.
import gpu
import graphics { RenderPass }
import shading { Rgb, Vec2, exp, floor, noise, random, sin, smoothstep, srgb, tanh, vec2, white }
import ../gauges { Gauges }
import ../salt { Salt, starting_thickness }
import ../section { Section }
import ../view { View, meters }
import ./currents
import ./ribbons { Ribbons, Spot, value_at }

const clear = srgb(0xfdf3ee)
const rosy = srgb(0xf0bcc0)
const shadowed = srgb(0xc79ab8)
const squeezed = srgb(0xff6a3d)
const slack = srgb(0x4db8ff)

pub fn draw(
  edit pass: RenderPass,
  section: Section,
  lines: Ribbons,
  shows_pressure: Bool,
  view: View,
  time: F32,
) {
  gauges = Gauges(section)
  origins = gpu.Buffer.of(origins_of(section.salt))
  stresses = gpu.Buffer.of(stresses_of(gauges))
  pass.draw(
    :triangle_strip,
    ribbons.corner_count,
    1,
    :alpha,
    (corner, _) => lines.corner(ribbons.salt, corner),
    (_, spot, _) => {
      color = color_at(spot, value_at(origins, spot.place.x), time)
      spot.paint(
        if shows_pressure { stained(color, value_at(stresses, spot.place.x)) } else { color },
        view,
      )
    },
  )

  currents.draw(edit pass, section.salt, gauges, if shows_pressure { 0.3 } else { 1.3 }, view, time)
}

// How each pressure compares with that of the salt as a whole, from -1.0 to 1.0.
fn stresses_of(gauges: Gauges) -> List<F32> {
  gauges.excess.map(excess => tanh(meters(excess) / 22))
}

fn stained(color: Rgb, stress: F32) -> Rgb {
  white.mix(if stress > 0 { squeezed } else { slack }, stress.abs()) * (0.55 + 0.45 * color.g)
}

// The column that each column's salt began in. Salt is never lost and never overtakes, so that
// follows from how much of it lies to the left.
fn origins_of(salt: Salt) -> List<F32> {
  var origins = List<F32>(), to_the_left = 0
  for thickness in salt.thickness {
    origins.push(F32(to_the_left + thickness / 2) / F32(starting_thickness))
    to_the_left += thickness
  }

  origins
}

fn color_at(spot: Spot, origin: F32, time: F32) -> Rgb {
  // Salt sticks to its floor and its roof, so the folds are deepest halfway up.
  up = spot.fraction()
  middle = 4 * up * (1 - up)
  folds = noise(vec2(origin * 0.09, up * 2.2)) + 0.35 * noise(vec2(origin * 0.27, up * 4))
  band = up * 15 + folds * middle * 4.5
  tint = 0.65 * noise(vec2(band, origin * 0.015)) + 0.35 * noise(vec2(band * 3.1, origin * 0.03))

  banded = clear.mix(rosy, smoothstep(0.3, 0.8, tint))
  edge = exp(-max(spot.under_roof(), 0) / 9) * 0.4 + exp(-max(spot.over_floor(), 0) / 22) * 0.55
  banded.mix(shadowed, min(edge, 1)) + white * glint(spot.at, time)
}

// Here and there a crystal catches the light for a moment.
fn glint(at: Vec2, time: F32) -> F32 {
  cell = (at / 22).map(floor)
  seed = (cell.x + cell.y * 613).to_int_clamped(-999_999, 999_999)
  offset =
    (at - cell * 22 - vec2(5 + 12 * random(seed), 5 + 12 * random(seed + 300))).map(v => v.abs())
  star = smoothstep(5, 0, offset.length()) * smoothstep(1.2, 0, min(offset.x, offset.y))
  star * smoothstep(0.9, 1, sin(time * 0.8 + random(seed + 700) * 60)) * 0.6
}
