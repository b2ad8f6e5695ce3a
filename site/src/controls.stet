// What the student has chosen, and where her pointer is.
import shading { Vec2, clamp, vec2 }
import ./landscape { Landscape }
import ./rock { Rock }
import ./tool { Press, Tool }
import ./view { View }
import ./world { Refusal }

pub table Pace | label: Str | steps_per_tick: Int {
  paused       | "Pause"    | 0
  steady       | "Play"     | 1
  fast         | "Fast"     | 5
}

pub var tool = Tool.pour(:red_sand)
pub var pace = Pace.steady
pub var has_rivers = true
pub var shows_pressure = false
pub var shows_traps = false
pub var shows_help = false

// The rock that she last chose for pouring, which Change turns a bed into.
pub var rock = Rock.red_sand

// Why her last press changed nothing, until her next press or choice of tool.
pub var refusal: Refusal? = none

// This waits here until the next frame makes it.
var next_landscape: Landscape? = none

// This is in pixels, and is none when the pointer isn't over the picture.
var pointer: Vec2? = none

// The keys have a place of their own, which they keep while she's away at the toolbar.
var keys_place: Vec2? = none
var is_steered = false
pub live crosshair = if @is_steered { @keys_place } else { none }

// Where she's pointing, with whichever she used last.
live aim = if @is_steered { @keys_place } else { @pointer }

type Holder = pointer(id: Int) | keys

// What's holding the tool down. Any others are ignored until it lets go.
var holder: Holder? = none

// A press is remembered until it's been used, since a quick one can fall between two frames.
var unused_press: Vec2? = none

// The number of the latest press.
var press_number = 0

// Where the pointer rests, unless it's using a tool.
pub live hover = if @holder is none { @aim } else { none }

pub fn choose_tool(tool_to_use: Tool) {
  (@tool, @refusal) = (tool_to_use, none)
  if tool_to_use is :pour(chosen) { @rock = chosen }
}

pub fn report(outcome: Refusal?) { @refusal = outcome }
pub fn choose_pace(new_pace: Pace) { @pace = new_pace }
pub fn toggle_rivers() { @has_rivers = not @has_rivers }
pub fn toggle_pressure() { @shows_pressure = not @shows_pressure }
pub fn toggle_traps() { @shows_traps = not @shows_traps }
pub fn toggle_help() { @shows_help = not @shows_help }

pub fn begin(landscape: Landscape) {
  (@next_landscape, @has_rivers, @pace) = (landscape, landscape.has_rivers, :steady)
}

pub fn take_landscape() -> Landscape? { @next_landscape.take() }

fn is_free_for(user: Holder) -> Bool { @holder is none or @holder == user }

fn begin_press(user: Holder) {
  (@holder, @unused_press) = (user, @aim)
  @press_number += 1
}

fn let_go(user: Holder) {
  if @holder == user { @holder = none }
}

pub fn move_pointer(event: PointerEvent) {
  if not is_free_for(:pointer(event.id)) { return }
  (@pointer, @is_steered) = (vec2(F32(event.x), F32(event.y)), false)
}

pub fn press_pointer(event: PointerEvent) {
  if event.button != 0 or not is_free_for(:pointer(event.id)) { return }
  move_pointer(event)
  begin_press(:pointer(event.id))
}

pub fn lift_pointer(event: PointerEvent) { let_go(:pointer(event.id)) }

pub fn lose_pointer(event: PointerEvent) {
  lift_pointer(event)
  if @holder is none { @pointer = none }
}

// The arrows move the crosshair, and Space or Enter holds the tool down.
pub fn press_key(event: KeyEvent) {
  if event.ctrl or event.alt or event.meta or not is_free_for(:keys) { return }
  stride: F32 = if event.shift { 2 } else { 12 }
  match event.key {
    "ArrowLeft" => steer(vec2(-stride, 0))
    "ArrowRight" => steer(vec2(stride, 0))
    "ArrowUp" => steer(vec2(0, -stride))
    "ArrowDown" => steer(vec2(0, stride))
    " " | "Enter" => {
      // The tool is never used at a place that she hasn't been shown.
      if @is_steered and not event.repeat { begin_press(:keys) }
      steer(Vec2.zero())
    }
    else => return
  }

  event.prevent_default()
}

pub fn lift_key(event: KeyEvent) {
  if event.key is " " | "Enter" { let_go(:keys) }

  // She has just come to the picture, and the crosshair shows that it has the focus.
  if event.key == "Tab" and @holder is none { steer(Vec2.zero()) }
}

// A key that's let go elsewhere is never heard of.
pub fn lose_focus() {
  let_go(:keys)
  @is_steered = false
}

// The crosshair begins in the middle of the window, and stays inside it.
fn steer(by: Vec2) {
  (width, height) = Window.size()
  size = vec2(F32(width), F32(height))
  to = (@keys_place else size / 2) + by
  (@keys_place, @is_steered) = (vec2(clamp(to.x, 0, size.x), clamp(to.y, 0, size.y)), true)
}

// The press that this tick should act on: one that hasn't been used yet, or else one that's held.
pub fn take_press(view: View) -> Press? {
  is_new = @unused_press is not none
  if not is_new and @holder is none { return none }
  at = try (if is_new { @unused_press.take() } else { @aim })
  Press { number: @press_number, is_new, place: view.to_section(at), tool: @tool, rock: @rock }
}
