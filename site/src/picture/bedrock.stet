// The old, faulted rock under the salt, which never moves.
import graphics { RenderPass }
import shading { Rgb, abs, exp, floor, fract, noise, smoothstep, srgb, vec2 }
import ../view { View }
import ./ribbons { Ribbons, Spot }

const upper = srgb(0x54435c)
const lower = srgb(0x1d1828)

pub fn draw(edit pass: RenderPass, lines: Ribbons, view: View) {
  pass.draw(
    :triangle_strip,
    ribbons.corner_count,
    1,
    :alpha,
    (corner, _) => lines.corner(ribbons.bedrock, corner),
    (_, spot, _) => spot.paint(color_at(spot), view),
  )
}

fn color_at(spot: Spot) -> Rgb {
  // The grain is offset across each of a row of slanting faults.
  across = (spot.at.x + spot.at.y * 0.6 + noise(spot.at * 0.02) * 14) / 170
  fault = smoothstep(0.492, 0.5, abs(fract(across) - 0.5))
  grain = noise(vec2(spot.at.x * 0.015, (spot.at.y - spot.at.x * 0.25) * 0.2 + floor(across) * 17))
  lower.mix(upper, exp(-max(spot.under_roof(), 0) / 45)) * ((0.8 + 0.4 * grain) * (1 - 0.4 * fault))
}
