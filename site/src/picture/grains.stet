// The stream of sediment that's being poured.
import gpu
import graphics { RenderPass }
import shading { Quad, smoothstep, srgb, vec2 }
import ../pour { Pour }
import ../rock { Rock }
import ../view { View }

pub fn draw(edit pass: RenderPass, pour: Pour, rock: Rock, view: View) {
  color = srgb(rock.color)
  pass.draw_quads(
    gpu.Buffer.of(pour.grains),
    :alpha,
    grain => {
      // A grain is drawn as a streak, which is longer the faster it falls.
      (head, tail) = (grain.place, grain.place - grain.velocity * 0.6)
      Quad.stroke(view.to_picture(tail), view.to_picture(head), (1.2 + grain.look) * view.zoom())
    },
    (pixel, grain) => {
      (color * (0.55 + 0.65 * grain.look)).with_alpha(
        smoothstep(0.5, 0.35, (pixel.uv - vec2(0.5, 0.5)).length())
      )
    },
  )
}
