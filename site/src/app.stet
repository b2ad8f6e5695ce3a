// The page: it passes input to the world, ticks it 60 times a second, and draws it on each frame.
import browser
import gpu
import graphics
import shading { Vec2, vec2 }
import widgets/tooltips
import ./commands
import ./controls
import ./header { Header }
import ./mark
import ./picture/scene
import ./readout { Figures, Labels }
import ./survey { Survey, named_at }
import ./tool { advice_for }
import ./toolbar { Toolbar }
import ./traps
import ./view { View }
import ./world { World }

const tick_ms = 1000.0 / 60.0
const no_trap = "There's no trap here. A trap needs porous rock under clay."
const full = "The section is full, so the rivers have stopped."

var screen: HTMLCanvasElement? = none
var has_gpu: Bool? = none
var survey = Survey {}

// A browser may take its GPU away, as after a long sleep, and then have none for a while.
task find_gpu {
  loop {
    @has_gpu = await gpu.start()
    if @has_gpu == true {
      await gpu.lost()
      @has_gpu = none
    }

    await sleep(2s)
  }
}

task play {
  run while @screen is some(canvas)

  var world = World(:pillows, 1)
  opened_at = await Window.next_frame()
  var last_frame = opened_at, unspent = tick_ms / 4.0
  loop {
    now = await Window.next_frame()

    // Ticks are all the same length. A hidden tab gets no frames, so the gap is limited.
    unspent = min(unspent + now - last_frame, 4.25 * tick_ms)
    last_frame = now

    // The world waits for a GPU that's been lost, and then goes on from where it was.
    if @has_gpu != true { continue }
    if controls.take_landscape() is some(landscape) { world = World(landscape, Random.below(1000)) }
    graphics.resize_to_display(canvas)
    size = vec2(F32(max(canvas.client_width, 1)), F32(max(canvas.client_height, 1)))
    view = world.view(size, pixel: size.x / F32(canvas.width))
    while unspent >= tick_ms {
      tick(edit world, view)
      unspent -= tick_ms
    }

    mapped = if controls.shows_traps { traps.find(world.section) } else { none }
    @survey = Survey(world, view, controls.hover, traps: mapped, marked: controls.marked)
    time = F32((now - opened_at) / 1000.0)
    scene.draw(canvas, world, view, time, controls.shows_pressure, mapped else [], @survey.pointed)
  }
}

fn tick(edit world: World, view: View) {
  if controls.take_press() is some(at) { use_tool(edit world, view.to_section(at), view) }
  world.tick()
  for _ in 0..controls.pace.steps_per_tick { world.step(has_rivers: controls.has_rivers) }
  if controls.marked is some(site) { mark_oil(world, site.bed) }
}

fn use_tool(edit world: World, place: Vec2, view: View) {
  if controls.tool == :change {
    body = named_at(world.section, place, view)
    refusal = world.change(body, controls.rock)
    controls.report(refusal)
    if refusal == :has_oil and body is :bed(bed) { mark_oil(world, bed) }
  } else if controls.tool == :well {
    aimed = mark.aimed(place, controls.last_marked, world.section, view)
    world.press(:well, aimed, controls.press_number)
  } else {
    world.press(controls.tool, place, controls.press_number)
  }
}

fn mark_oil(world: World, bed: Size) { controls.move_mark(mark.site_in(world.section.strata, bed)) }

live advice: Text = if @has_gpu == false {
  "This page needs WebGPU."
} else if controls.refusal is some(refusal) {
  refusal.advice(controls.rock, is_marked: controls.marked is not none)
} else if @survey.lacks_traps and controls.tool == :change {
  "{no_trap} {advice_for(controls.tool, controls.rock)}"
} else if @survey.lacks_traps {
  no_trap
} else if @survey.is_full and controls.has_rivers and controls.tool is :pour(_) {
  "{full} Try releasing oil into a deep layer, or go on pouring."
} else if @survey.is_full and controls.has_rivers and controls.tool == :dig {
  "{full} Hold to dig. They'll run again once you've made room."
} else {
  advice_for(controls.tool, controls.rock)
}

view Page() {
  <main class="dark" on.keydown={commands.press(event)}>
    <canvas
      role="application"
      tabindex="0"
      aria-label="A cross-section of colored beds of rock, bent by domes of salt."
      on.mount={@screen = element}
      on.pointerdown={controls.press_pointer(event)}
      on.pointermove={controls.move_pointer(event)}
      on.pointerup={controls.lift_pointer(event)}
      on.pointercancel={controls.lose_pointer(event)}
      on.pointerleave={controls.lose_pointer(event)}
      on.keydown={controls.press_key(event)}
      on.keyup={controls.lift_key(event)}
      on.blur={controls.lose_focus()}
    ></canvas>
    if controls.crosshair is some(at) {
      <span class="crosshair" style.left="{at.x}px" style.top="{at.y}px"></span>
    }
    <Labels survey={@survey}/>
    <Header advice={@advice}/>
    <aside class="panel figures"><Figures survey={@survey}/></aside>
    <Toolbar/>
    <tooltips.Tooltips/>
  </main>
}
