// The page: it passes input to the world, ticks it 60 times a second, and draws it on each frame.
import browser
import gpu
import graphics
import shading { vec2 }
import widgets/tooltips
import ./advice { Situation }
import ./commands
import ./controls
import ./header { Header }
import ./mark { Mark }
import ./picture/scene
import ./readout { Figures, Labels }
import ./survey { Survey }
import ./toolbar { Toolbar }
import ./traps
import ./view { View }
import ./world { World }

const tick_ms = 1000.0 / 60.0

var screen: HTMLCanvasElement? = none
var has_gpu: Bool? = none
var survey = Survey {}

// A browser may take its GPU away, as after a long sleep, and then have none for a while.
task find_gpu {
  loop {
    @has_gpu = await gpu.start()
    if @has_gpu == true {
      await gpu.lost()
      @has_gpu = none
    }

    await sleep(2s)
  }
}

task play {
  run while @screen is some(canvas)

  var world = World(:pillows, 1), mark = Mark()
  opened_at = await Window.next_frame()
  var last_frame = opened_at, unspent = tick_ms / 4.0
  loop {
    now = await Window.next_frame()

    // Ticks are all the same length. A hidden tab gets no frames, so the gap is limited.
    unspent = min(unspent + now - last_frame, 4.25 * tick_ms)
    last_frame = now

    // The world waits for a GPU that's been lost, and then goes on from where it was.
    if @has_gpu != true { continue }
    if controls.take_landscape() is some(landscape) {
      (world, mark) = (World(landscape, Random.below(1000)), Mark())
    }

    graphics.resize_to_display(canvas)
    size = vec2(F32(max(canvas.client_width, 1)), F32(max(canvas.client_height, 1)))
    view = world.view(size, pixel: size.x / F32(canvas.width))
    while unspent >= tick_ms {
      tick(edit world, edit mark, view)
      unspent -= tick_ms
    }

    mapped = if controls.shows_traps { traps.find(world.section) } else { none }
    @survey = Survey(world, view, controls.hover, traps: mapped, marked: mark.site)
    time = F32((now - opened_at) / 1000.0)
    scene.draw(canvas, world, view, time, controls.shows_pressure, mapped else [], @survey.pointed)
  }
}

fn tick(edit world: World, edit mark: Mark, view: View) {
  if controls.take_press(view) is some(press) {
    refusal = press.apply(edit world, edit mark, view)

    // A refusal stands until her next press, however long this one is held.
    if press.is_new { controls.report(refusal) }
  }

  world.tick()
  for _ in 0..controls.pace.steps_per_tick { world.step(has_rivers: controls.has_rivers) }
  mark.follow_oil(world.section.strata)
}

live situation = Situation {
  tool: controls.tool,
  rock: controls.rock,
  refusal: controls.refusal,
  has_rivers: controls.has_rivers,
  lacks_gpu: @has_gpu == false,
  lacks_traps: @survey.lacks_traps,
  is_full: @survey.is_full,
  is_marked: @survey.mark is not none,
}

view Page() {
  <main class="dark" on.keydown={commands.press(event)}>
    <canvas
      role="application"
      tabindex="0"
      aria-label="A cross-section of colored beds of rock, bent by domes of salt."
      on.mount={@screen = element}
      on.pointerdown={controls.press_pointer(event)}
      on.pointermove={controls.move_pointer(event)}
      on.pointerup={controls.lift_pointer(event)}
      on.pointercancel={controls.lose_pointer(event)}
      on.pointerleave={controls.lose_pointer(event)}
      on.keydown={controls.press_key(event)}
      on.keyup={controls.lift_key(event)}
      on.blur={controls.lose_focus()}
    ></canvas>
    if controls.crosshair is some(at) {
      <span class="crosshair" style.left="{at.x}px" style.top="{at.y}px"></span>
    }
    <Labels survey={@survey}/>
    <Header advice={@situation.advice()}/>
    <aside class="panel figures"><Figures survey={@survey}/></aside>
    <Toolbar/>
    <tooltips.Tooltips/>
  </main>
}
