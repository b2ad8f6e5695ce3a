// The oil: its pools, the drops that run toward them, and the springs that they come from.
import gpu
import graphics { RenderPass }
import shading { Quad, Rgb, Rgba, Vec2, exp, fract, noise, smoothstep, srgb, vec2 }
import ../oilfield { Oilfield, oil_color }
import ../section { Section }
import ../view { View }
import ./ribbons { Spot }

const crude = srgb(oil_color)
const amber = srgb(0xff9a1f)
const sheen = srgb(0x40200f)

// `at` and `radius` are in pixels.
data Bead { at: Vec2, radius: F32 }

// Soaks the top of a bed with `oil` meters of oil.
pub fn soak(rock: Rgb, oil: F32, spot: Spot, view: View, time: F32) -> Rgb {
  if oil <= 0 { return rock }

  // A film that's on the move is too thin to see, so it's given a pixel or two.
  reach = max(oil * spot.squash, 2 * smoothstep(0.2, 3, oil))
  inside = reach - spot.under_roof()
  swirl = noise(spot.at * vec2(0.04, 0.16) + vec2(time * 0.25, noise(spot.at * 0.05) * 2))
  pool = crude
    .mix(sheen, smoothstep(0.55, 0.95, swirl) * 0.7)
    .mix(amber, exp(-max(inside, 0) / 1.1) * 0.5 * smoothstep(2, 6, reach))
  stained = rock.mix(amber, exp(min(inside, 0) / 3) * 0.45 * smoothstep(1, 8, oil))
  stained.mix(pool, view.coverage(inside) * min(reach, 1))
}

pub fn draw_drops(edit pass: RenderPass, field: Oilfield, section: Section, view: View) {
  beads = field.drops.filter(drop => not drop.is_in_clay(section)).map(drop => {
    radius = 3 * drop.size * view.zoom() * smoothstep(0, 0.4, drop.life)
    Bead { at: view.to_picture(drop.place(section)) + vec2(0, radius), radius }
  })

  pass.draw_quads(
    gpu.Buffer.of(beads),
    :alpha,
    bead => Quad.square(bead.at, bead.radius + 1),
    (pixel, bead) => bead.color_at(pixel.position_2d(), view),
  )
}

fn Bead.color_at(self, at: Vec2, view: View) -> Rgba {
  glint = smoothstep(0.5, 0.1, ((at - @at) / max(@radius, 0.1) + vec2(0.3, 0.35)).length())
  crude.mix(amber, glint * 0.7).with_alpha(view.coverage(@radius - (at - @at).length()))
}

// A spring is a bright point that sends out rings.
pub fn draw_springs(
  edit pass: RenderPass,
  field: Oilfield,
  section: Section,
  view: View,
  time: F32,
) {
  glows = field.springs.map(spring => Bead {
    at: view.to_picture(section.middle_of(spring.site)),
    radius: 20 * view.zoom() * smoothstep(-10, 30, F32(spring.steps_left)),
  })

  pass.draw_quads(
    gpu.Buffer.of(glows),
    :alpha,
    glow => Quad.square(glow.at, glow.radius),
    (pixel, glow) => {
      out = (pixel.position_2d() - glow.at).length() / glow.radius
      ring = smoothstep(0.1, 0.02, (out - fract(time * 1.2)).abs()) * smoothstep(1, 0.5, out)
      crude.mix(amber, smoothstep(0.2, 0.1, out))
        .with_alpha(max(ring * 0.8, smoothstep(0.3, 0.24, out)))
    },
  )
}
