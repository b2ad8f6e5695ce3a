// What the student has chosen, and where her pointer is.
import shading { Vec2, vec2 }
import ./landscape { Landscape }
import ./tool { Tool }

pub table Pace | label: Str | steps_per_tick: Int {
  paused       | "Pause"    | 0
  steady       | "Play"     | 1
  fast         | "Fast"     | 5
}

pub var tool = Tool.pour(:red_sand)
pub var pace = Pace.steady
pub var has_rivers = true
pub var shows_pressure = false
pub var shows_help = false

// This waits here until the next frame makes it.
var next_landscape: Landscape? = none

// This is in pixels, and is none when the pointer isn't over the picture.
var pointer: Vec2? = none

// The id of the pointer that's holding the tool down. Any others are ignored until it lets go.
var holder: Int? = none

// A press is remembered until it's been used, since a quick one can fall between two frames.
var unused_press: Vec2? = none

// Where the pointer rests, unless it's using a tool.
pub live hover = if @holder is none { @pointer } else { none }

pub fn choose_tool(tool_to_use: Tool) { @tool = tool_to_use }
pub fn choose_pace(new_pace: Pace) { @pace = new_pace }
pub fn toggle_rivers() { @has_rivers = not @has_rivers }
pub fn toggle_pressure() { @shows_pressure = not @shows_pressure }
pub fn toggle_help() { @shows_help = not @shows_help }

pub fn begin(landscape: Landscape) {
  (@next_landscape, @has_rivers, @pace) = (landscape, landscape.has_rivers, :steady)
}

pub fn take_landscape() -> Landscape? { @next_landscape.take() }

fn is_free_for(id: Int) -> Bool { @holder is none or @holder == id }

pub fn move_pointer(event: PointerEvent) {
  if is_free_for(event.id) { @pointer = vec2(F32(event.x), F32(event.y)) }
}

pub fn press_pointer(event: PointerEvent) {
  if event.button != 0 or not is_free_for(event.id) { return }
  move_pointer(event)
  (@holder, @unused_press) = (event.id, @pointer)
}

pub fn lift_pointer(event: PointerEvent) {
  if is_free_for(event.id) { @holder = none }
}

pub fn lose_pointer(event: PointerEvent) {
  if is_free_for(event.id) { (@holder, @pointer) = (none, none) }
}

// Where the tool should be used in this tick, if anywhere.
pub fn take_press() -> Vec2? {
  if @unused_press is some(at) {
    @unused_press = none
    return at
  }

  if @holder is none { none } else { @pointer }
}
