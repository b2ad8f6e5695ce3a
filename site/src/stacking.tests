// Springs and wells that are close together, or one over another.
import shading { Vec2, vec2 }
import test_tabs { BrowserTab, css, wait }
import ./helpers/opening { in_lower_trap, in_upper_trap }
import ./helpers/page { numbers_in, open_page, point_at, press_at, two_frames }
import ./helpers/pixels { color_at, let_pass }
import ./helpers/worlds { apply_held }
import ./measures { column_width, meter }
import ./section { Site }
import ./tool { Tool }
import ./world { level_world }

const in_the_rock = ".figures dd:nth-of-type(3)"
const pumped = ".figures dd:nth-of-type(4)"
const in_traps = ".label.oily_trap"

// Each match begins with one of these amounts, to within 2 million barrels.
fn reads(tab: BrowserTab, selector: Str, amounts: [F64]) -> Bool {
  shown = tab.texts(css(selector)).map(text => numbers_in(text)[0]).sorted()
  shown.size == amounts.size
    and List.filled_by(shown.size, k => (shown[k] - amounts[k]).abs()).all(error => error <= 2)
}

// Each well ends in a collar, which is nearly white and is wider than its pipe.
fn count_collars(tab: BrowserTab) -> Int {
  let_pass(tab, 0s)
  is_steel = List.filled_by(90, k => {
    color = color_at(tab, 332, 310 + k)
    color.r > 235 and color.g > 235 and 228 < color.b < 238
  })

  tab.set_gpu_drawing(false)
  List.filled_by(89, k => is_steel[k + 1] and not is_steel[k]).count(it => it)
}

// Presses Oil once at each place, on Pause, and plays until the pools have formed.
fn release_oil(tab: BrowserTab, places: [Vec2]) {
  tab.click("Pause")
  for at in places { press_at(tab, at, tool: "Oil", held: two_frames) }
  tab.click("Play")
  wait(15s)
}

test "both traps of a dome keep their springs and their wells, until she digs" with test_tabs {
  set_time_limit(8m)
  tab = open_page(["Rivers", "Traps"])
  release_oil(tab, [in_lower_trap, in_upper_trap])
  expect reads(tab, in_the_rock, [120]) and reads(tab, in_traps, [60, 60])

  for at in [in_lower_trap, in_upper_trap] { press_at(tab, at, tool: "Well", held: two_frames) }
  wait(30s)
  expect reads(tab, pumped, [120]) and count_collars(tab) == 2

  press_at(tab, vec2(330, 100), tool: "Dig")
  expect count_collars(tab) == 0
}

test "a second spring takes the place of one that's near it in the same bed" with test_tabs {
  set_time_limit(8m)
  tab = open_page(["Rivers", "Traps"])
  release_oil(tab, [in_lower_trap, vec2(350, 392)])
  expect reads(tab, in_the_rock, [60])
}

fn drag_up_the_dome(tab: BrowserTab, tool: Str) {
  tab.click("Pause")
  tab.click(tool)
  point_at(tab, in_lower_trap)
  tab.pointer_down()
  for step in 0..=4 {
    point_at(tab, in_lower_trap.mix(in_upper_trap, F32(step) / 4))
  }

  tab.pointer_up()
  tab.click("Play")
}

test "a press that's dragged from bed to bed carries its spring or its well along" with test_tabs {
  set_time_limit(8m)
  tab = open_page(["Rivers", "Traps"])
  drag_up_the_dome(tab, "Oil")
  wait(15s)
  expect reads(tab, in_the_rock, [60])
  expect tab.texts(css(in_traps)) == ["60 of 146 million barrels"]

  // No well is left in the lowest sand to pump this.
  release_oil(tab, [in_lower_trap])
  drag_up_the_dome(tab, "Well")
  wait(20s)
  expect reads(tab, pumped, [60]) and tab.texts(css(in_traps)).has("60 of 228 million barrels")
}

// ## Any presses

// A press is dragged through these layers, which are all within 1.2 km of each other.
data Drag { tool: Kind, path: [Stop; 3], length: Length }
data Stop { x: Across, bed: Porous }
type Kind = oil | well | dig
type Across = Int where 70 <= it <= 100
type Porous = Int where 0 <= it <= 2
type Length = Int where 1 <= it <= 3

fn is_within_400_m(a: Site, b: Site) -> Bool { (a.x - b.x).abs() * column_width <= 400 * meter }

fn in_order(sites: [Site]) -> List<Site> { sites.sorted_by(site => (site.x, site.bed)) }

test "a press leaves one spring or well, and only takes others from near it in its own bed" (
  drags: [Drag; 8],
) {
  var world = level_world([:sand, :clay, :limestone, :red_sand])
  var springs = List<Site>()
  var wells = List<Site>()
  for number, drag in drags {
    for k, stop in drag.path[..drag.length] {
      site = Site { x: stop.x, bed: [0, 2, 3][stop.bed] }
      if drag.tool == :dig {
        apply_held(edit world, :dig, world.section.middle_of(site), number)
        wells.retain(other => not is_within_400_m(other, site))
      } else {
        tool = if drag.tool == :oil { Tool.oil } else { :well }
        apply_held(edit world, tool, world.section.middle_of(site), number)
        edit made = if drag.tool == :oil { springs } else { wells }
        if k > 0 { _ = made.pop() }
        made.retain(other => other.bed != site.bed or not is_within_400_m(other, site))
        made.push(site)
      }

      expect in_order(world.oilfield.springs.map(spring => spring.site)) == in_order(springs)
      expect in_order(world.oilfield.wells.map(well => well.site)) == in_order(wells)
    }
  }
}
