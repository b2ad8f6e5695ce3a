// The turf and the trees.
import gpu
import graphics { RenderPass }
import shading {
  Quad, Rgb, Rgba, Vec2, abs, fract, noise, random, sin, smoothstep, srgb, vec2, white,
}
import ../meadow { Meadow }
import ../measures { columns }
import ../section { Section }
import ../view { View, meters }
import ./daylight { Daylight }
import ./ribbons { Ribbons }

const grass = srgb(0x7fb348)
const dark_leaves = srgb(0x1f5a40)
const light_leaves = srgb(0x67a342)
const bark = srgb(0x4a3226)

// `root` and `height` are in pixels. `kind` is a random number that sets its shape and its color.
data Tree { root: Vec2, height: F32, kind: F32 }

pub fn draw_turf(edit pass: RenderPass, lines: Ribbons, view: View, day: Daylight) {
  pass.draw(
    :triangle_strip,
    ribbons.corner_count,
    1,
    :alpha,
    (corner, _) => lines.corner(lines.turf, corner),
    (_, spot, _) => {
      tufts = 0.55 + 0.35 * spot.fraction() + 0.3 * noise(spot.at * 0.4)
      spot.paint(grass * day.light.mix(white, 0.25) * tufts, view)
    },
  )
}

pub fn draw_trees(
  edit pass: RenderPass,
  section: Section,
  meadow: Meadow,
  view: View,
  day: Daylight,
) {
  pass.draw_quads(
    gpu.Buffer.of(trees(section, meadow, view)),
    :alpha,
    tree => Quad.square(tree.root - vec2(0, tree.height * 0.5), tree.height * 0.55),
    (pixel, tree) => tree.color_at(pixel.position_2d(), view, day),
  )
}

// Trees stand in clumps, and come up once the grass has taken hold.
fn trees(section: Section, meadow: Meadow, view: View) -> List<Tree> {
  var found = List<Tree>()
  for x in 0..columns {
    grown = smoothstep(0.25 + 0.4 * random(x + 2000), 1, meadow.growth[x])
    if grown == 0 or random(x) > 0.1 + 0.6 * noise(vec2(F32(x) / 7, 0)) { continue }
    found.push(Tree {
      root: view.to_picture(vec2(F32(x), meters(section.surface(x)))),
      height: grown * (15 + 14 * random(x + 1000)) * view.zoom(),
      kind: random(x + 3000),
    })
  }

  found
}

fn Tree.color_at(self, at: Vec2, view: View, day: Daylight) -> Rgba {
  // These are measured in tree heights, from the root.
  up = (@root.y - at.y) / @height
  across = (at.x - @root.x) / @height - sin(day.time * 1.3 + @root.x * 0.05) * up * up * 0.04

  crown = view.coverage(@inside_crown(across, up) * @height)
  trunk = view.coverage(min(0.035 - abs(across), 0.5 - up) * @height)
  leaves =
    dark_leaves.mix(light_leaves, @kind * @kind) * (0.75 + up * 0.5 + across * day.sun.x * 1.6)
  (bark.mix(leaves, crown) * day.light.mix(white, 0.15)).with_alpha(max(crown, trunk))
}

// How far a point is inside a fir's three tiers, or inside a broadleaf's lumpy ball.
fn Tree.inside_crown(self, across: F32, up: F32) -> F32 {
  if @kind < 0.55 {
    return min((1 - up) * (0.33 - 0.13 * fract(up * 3.6 - 0.8)) - abs(across), up - 0.22)
  }

  0.25 + 0.1 * noise(vec2(across, up) * 7 + @root.x * vec2(1, 0)) - vec2(across, up - 0.6).length()
}
