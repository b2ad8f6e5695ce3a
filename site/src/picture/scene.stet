// Draws the world, from back to front.
import browser
import graphics { Frame, RenderPass }
import shading { black, srgb, vec2 }
import ../traps { Trap }
import ../view { View, meters }
import ../world { World }
import ./bedrock
import ./beds
import ./daylight { Daylight }
import ./derricks
import ./grains
import ./oil
import ./plants
import ./ribbons { Ribbons }
import ./salt_body
import ./sky
import ./trap_map { Tints }
import ./water { Water }

// `time` is in seconds, and only moves things that are just for show. `pointed` is the number of
// the trap that stands out.
pub fn draw(
  canvas: HTMLCanvasElement,
  world: World,
  view: View,
  time: F32,
  shows_pressure: Bool,
  traps: [Trap],
  pointed: Size?,
) {
  day = Daylight(time)
  lines = Ribbons(world.section, world.meadow, view)
  tints = Tints(traps, pointed, world.section.strata)
  spills = trap_map.spills(traps, pointed, view)
  Frame.new(canvas).render_to_screen(black, (edit pass) => {
    pass.camera = view.camera()
    draw_backdrop(edit pass, world, view, day)
    plants.draw_trees(edit pass, world.section, world.meadow, view, day)
    grains.draw_pour(edit pass, world.pour, view)
    grains.draw_spray(edit pass, world.spray, view)
    plants.draw_turf(edit pass, lines, view, day)
    beds.draw(edit pass, world.section.strata, lines, tints, view, time)
    oil.draw_drops(edit pass, world.oilfield, world.section, view)
    salt_body.draw(edit pass, world.section, lines, shows_pressure, view, time)
    bedrock.draw(edit pass, lines, view)
    trap_map.draw_dashes(edit pass, spills, view)
    beds.draw_seams(edit pass, world.section.strata, lines, view)
    trap_map.draw_diamonds(edit pass, spills, view)
    derricks.draw(edit pass, world, view, time)
    oil.draw_springs(edit pass, world.oilfield, world.section, view, time)
  })
}

fn draw_backdrop(edit pass: RenderPass, world: World, view: View, day: Daylight) {
  water = Water {
    level: view.to_picture(vec2(0, meters(world.sea.level))).y,
    silt: srgb(world.sea.rock().color).with_alpha(if world.sea.is_settling { 0.9 } else { 0 }),
  }

  pass.fill(pixel => {
    at = pixel.position_2d()
    behind = if at.y < water.level + 3 { sky.color_at(at, water.level, view, day) } else { black }
    water.over(behind, at, view, day)
  })
}
