// Draws the world, from back to front.
import browser
import graphics { Frame }
import shading { srgb }
import ../view { View }
import ../world { World }
import ./bedrock
import ./beds
import ./ribbons { Ribbons }
import ./salt_body

// `time` is in seconds, and only moves things that are just for show.
pub fn draw(canvas: HTMLCanvasElement, world: World, view: View, time: F32) {
  lines = Ribbons(world.section, view)
  Frame.new(canvas).render_to_screen(srgb(0x9cc8e8), (edit pass) => {
    pass.camera = view.camera()
    beds.draw(edit pass, world.section.strata, lines, view)
    salt_body.draw(edit pass, world.section.salt, lines, view, time)
    bedrock.draw(edit pass, lines, view)
  })
}
