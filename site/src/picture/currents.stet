// Arrows in the salt, which point from greater pressure toward less.
import gpu
import graphics { RenderPass }
import shading { Quad, Vec2, abs, fract, sign, smoothstep, srgb, tanh, vec2 }
import ../gauges { Gauges }
import ../measures { columns }
import ../salt { Salt }
import ../view { View, meters }

const ink = srgb(0x7a2f5c)

// The arrows are this many columns apart, and their rows about this many meters.
const spacing = 8
const row_height = 260

// `strength` is from -1.0 for a hard push to the left to 1.0 for one to the right.
data Arrow { at: Vec2, strength: F32 }

// A push of `hard_push` meters of salt across one column gets a bold arrow.
pub fn draw(
  edit pass: RenderPass,
  salt: Salt,
  gauges: Gauges,
  hard_push: F32,
  view: View,
  time: F32,
) {
  pass.draw_quads(
    gpu.Buffer.of(arrows(salt, gauges, hard_push, view)),
    :alpha,
    arrow => Quad {
      center: arrow.at,
      across: vec2(6 * sign(arrow.strength), 0) * view.zoom(),
      down: vec2(0, 6) * view.zoom(),
    },
    (pixel, arrow) => {
      aside = abs(pixel.uv.y - 0.5)
      chevron =
        smoothstep(0.17, 0.08, abs(pixel.uv.x - 0.8 + aside * 1.2)) * smoothstep(0.48, 0.4, aside)

      // A pulse runs along each row, the way that the salt is going.
      pulse =
        0.55 + 0.45 * fract(arrow.at.x / view.scale.x / 40 * sign(arrow.strength) - time * 0.8)
      ink.with_alpha(chevron * pulse * smoothstep(0.15, 1, abs(arrow.strength)))
    },
  )
}

fn arrows(salt: Salt, gauges: Gauges, hard_push: F32, view: View) -> List<Arrow> {
  var found = List<Arrow>()
  for x in spacing / 2..columns - 1 by spacing {
    (floor, thickness) = (meters(salt.bedrock[x]), meters(salt.thickness[x]))
    push = tanh(meters(gauges.drive[x]) / (2 * hard_push))

    // Each arrow fades as the salt's roof comes down to it.
    for row in 0..4 {
      up = (F32(row) + 0.5) * row_height
      room = smoothstep(40, 140, thickness - up)
      if room > 0 {
        found.push(Arrow { at: view.to_picture(vec2(F32(x), floor + up)), strength: push * room })
      }
    }
  }

  found
}
