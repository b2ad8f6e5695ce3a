// What's in the air: the stream of sediment that's being poured, and flecks that have been thrown
// up.
import gpu
import graphics { RenderPass }
import shading { Quad, Vec2, smoothstep, srgb, vec2 }
import ../pour { Pour }
import ../rock { Rock }
import ../spray { Spray }
import ../view { View }

pub fn draw_pour(edit pass: RenderPass, pour: Pour, view: View) {
  colors = gpu.Buffer.of(Rock.all.map(rock => srgb(rock.color)))
  pass.draw_quads(
    gpu.Buffer.of(pour.grains),
    :alpha,
    grain => {
      // A grain is drawn as a streak, which is longer the faster it falls.
      (head, tail) = (grain.place, grain.place - grain.velocity * 0.6)
      Quad.stroke(view.to_picture(tail), view.to_picture(head), (1.2 + grain.look) * view.zoom())
    },
    (pixel, grain) => {
      (colors.items()[Int(grain.rock)] * (0.55 + 0.65 * grain.look)).with_alpha(roundness(pixel.uv))
    },
  )
}

pub fn draw_spray(edit pass: RenderPass, spray: Spray, view: View) {
  pass.draw_quads(
    gpu.Buffer.of(spray.flecks),
    :alpha,
    fleck => Quad.square(view.to_picture(fleck.place), 3 * fleck.size * view.zoom()),
    (pixel, fleck) => srgb(fleck.color).with_alpha(roundness(pixel.uv)),
  )
}

// Cuts an oval out of a quad.
fn roundness(uv: Vec2) -> F32 { smoothstep(0.5, 0.35, (uv - vec2(0.5, 0.5)).length()) }
