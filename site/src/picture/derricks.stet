// The wells, each with its pipe, its derrick, and a flare that burns while it's pumping.
import gpu
import graphics { RenderPass }
import shading { Quad, Rgba, Vec2, abs, fract, noise, smoothstep, srgb, vec2 }
import ../oilfield { oil_color }
import ../view { View }
import ../world { World }

const steel = srgb(0xf2f0ea)
const red_paint = srgb(0xd8342a)
const crude = srgb(oil_color)
const flame = srgb(0xffa21f)

// These are in pixels, before the view's zoom.
const tower_height: F32 = 40
const flame_height: F32 = 20

// `deck` is a place in the picture, and `depth` is how far below it the pipe ends.
data Derrick { deck: Vec2, depth: F32, flow: F32 }

pub fn draw(edit pass: RenderPass, world: World, view: View, time: F32) {
  zoom = view.zoom()
  derricks = world.oilfield.wells.map(well => {
    deck = view.to_picture(well.deck(world.section, world.sea.level))
    Derrick { deck, depth: view.to_picture(well.tip(world.section)).y - deck.y, flow: well.flow }
  })

  pass.draw_quads(
    gpu.Buffer.of(derricks),
    :alpha,
    derrick => {
      top = derrick.deck - vec2(0, (tower_height + flame_height) * zoom)
      Quad.stroke(top, derrick.deck + vec2(0, derrick.depth), 14 * zoom)
    },
    (pixel, derrick) => {
      offset = (pixel.position_2d() - derrick.deck) / zoom
      if offset.y > 1.5 { return derrick.pipe(offset, derrick.depth / zoom, time) }
      if offset.y > -tower_height { return tower(vec2(abs(offset.x), -offset.y)) }
      derrick.flare(vec2(offset.x, -offset.y - tower_height), time)
    },
  )
}

// Slugs of oil run up the pipe while the well is pumping. It ends in a collar, so that two wells in
// one column can be told apart.
fn Derrick.pipe(self, at: Vec2, length: F32, time: F32) -> Rgba {
  if at.y > length - 3 {
    return steel.with_alpha(line(at.x, 5.5) * smoothstep(1, 0, at.y - length))
  }

  slug =
    smoothstep(0.35, 0.3, abs(fract(at.y / 14 + time * 2.5) - 0.5)) * smoothstep(0.05, 0.3, @flow)
  color = steel.mix(crude, max(slug, smoothstep(1.1, 1.9, abs(at.x))))
  color.with_alpha(line(at.x, 2.2))
}

// Here and below, `at` is measured upward.
fn tower(at: Vec2) -> Rgba {
  half_width = 9 - 7.2 * at.y / tower_height
  legs = line(at.x - half_width, 1)
  braces = if at.x < half_width {
    line(at.x - half_width * abs(2 * fract(at.y / 10) - 1), 0.9)
  } else {
    0
  }

  deck = line(at.y, 1.6) * line(at.x, 13)
  color = if at.y < 2 or fract(at.y / 20) > 0.5 { red_paint } else { steel }
  color.with_alpha(max(max(legs, braces), deck))
}

fn Derrick.flare(self, at: Vec2, time: F32) -> Rgba {
  up = at.y / (flame_height * max(@flow, 0.01))
  across = at.x + (noise(vec2(up * 2 - time * 7, @deck.x)) - 0.5) * 7 * min(up, 1)
  inside = 14 * up * (1 - up) * (1.3 - up) - abs(across)
  flame.mix(steel, smoothstep(1, 4, inside))
    .with_alpha(if up < 1 { smoothstep(-0.5, 0.5, inside) } else { 0 })
}

fn line(distance: F32, half_width: F32) -> F32 {
  smoothstep(half_width + 0.5, half_width - 0.5, abs(distance))
}
