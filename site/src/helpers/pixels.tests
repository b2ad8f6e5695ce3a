// Helpers for the tests that find things in the picture, and look at them.
import shading { Vec2, floor, vec2 }
import test_tabs { BrowserTab, TestColor, css, open_blank_tab, wait }
import ../measures { X }
import ../section { Site }
import ../view { meters }
import ../world { World }
import ./page { two_frames, visit_world }

// ## Drawing

// A new page, whose picture is ready to look at.
pub fn open_drawn() -> BrowserTab {
  tab = open_blank_tab()
  visit_world(tab)
  let_pass(tab, 100ms)
  tab
}

// Drawing in software is slow, so this only draws the last two frames.
pub fn let_pass(tab: BrowserTab, time: Duration) {
  tab.set_gpu_drawing(false)
  wait(time)
  tab.set_gpu_drawing(true)
  wait(two_frames)
}

// ## Where to look

// The middle of a bed in a column, the ground there, or a height in millimeters.
pub type Spot = layer(X, Size) | ground(X) | height(X, Int)

// A test can't reach the page's own world, so it passes one that has gone the same way.
pub fn pixel_of(world: World, spot: Spot, width: Int = 1280, height: Int = 720) -> Vec2 {
  place = match spot {
    :layer(x, bed) => world.section.middle_of(Site { x, bed })
    :ground(x) => world.section.ground(x)
    :height(x, up) => vec2(F32(x), meters(up))
  }

  world.view(vec2(F32(width), F32(height))).to_picture(place)
}

// ## What's there

pub fn color_at(tab: BrowserTab, x: Int, y: Int) -> TestColor {
  tab.color_at(css("canvas"), F64(x), F64(y))
}

pub type Stuff =
  | sand
  | red_sand
  | limestone
  | ironstone
  | clay
  | salt
  | bedrock
  | water
  | plant
  | oil
  | spring
  | other

// What a viewer would take a color for.
pub fn stuff_of(color: TestColor) -> Stuff {
  TestColor { r, g, b, .. } = color
  if r > 235 and 135 < g < 170 and b < 60 { return :spring }
  if r < 75 and g < 45 and b < 32 and r > b { return :oil }
  if r < 70 and g > 100 and b > g + 15 and b - r > 100 { return :water }
  if g > r + 15 and g > b + 20 and g < 200 and b < 110 { return :plant }
  if r > 195 and b > 165 and r > g and b > g - 15 { return :salt }
  if r > 170 and 20 < r - g < 55 and g - b > 45 { return :sand }
  if r > 150 and r - g > 60 and g - b > 20 { return :red_sand }
  if r > 130 and r - g > 50 and b - g > 20 { return :ironstone }
  if g > 160 and g - r > 15 and 10 < g - b < 30 { return :limestone }
  if 65 < r < 110 and 12 < g - r < 30 and 22 < b - g < 45 { return :clay }
  if 20 < r < 100 and r > g and b > r { return :bedrock }
  :other
}

pub fn stuff_at(tab: BrowserTab, x: Int, y: Int) -> Stuff { stuff_of(color_at(tab, x, y)) }

// What each pixel shows, from `reach` over one down to `reach` under it.
pub fn stuff_around(tab: BrowserTab, at: Vec2, reach: Int) -> List<Stuff> {
  // A pixel's corner may be rounded into the next one, so this reads the middle.
  (x, y) = (F64(floor(at.x)) + 0.5, F64(floor(at.y)) + 0.5)
  List.filled_by(2 * reach + 1, k => stuff_of(tab.color_at(css("canvas"), x, y + F64(k - reach))))
}

// How many of a rectangle's pixels show something, trying one in every nine.
pub fn count_in(
  tab: BrowserTab,
  stuff: Stuff,
  left: Int,
  top: Int,
  right: Int,
  bottom: Int,
) -> Int {
  var count = 0
  for y in top..bottom by 3 {
    for x in left..right by 3 {
      if stuff_at(tab, x, y) == stuff { count += 1 }
    }
  }

  count
}

// What's met on the way up a line of the picture, leaving out repeats and blurred edges.
pub fn core_sample(tab: BrowserTab, x: Int, from: Int, to: Int) -> List<Stuff> {
  var core = List<Stuff>(), last = Stuff.other
  for step in 0..(from - to) / 3 {
    stuff = stuff_at(tab, x, from - 3 * step)
    if stuff == last and stuff != :other and core.last() != stuff { core.push(stuff) }
    last = stuff
  }

  core
}
