// What a press on the section does.
import shading { Vec2 }
import ./mark { Mark }
import ./rock { Rock }
import ./seam { body_seen_at }
import ./view { View, nearest_column }
import ./world { Refusal, World }

pub type Tool = pour(Rock) | dig | oil | well | change

pub const tools: List<Tool> = Rock.all.map(rock => Tool.pour(rock)) + [:dig, :oil, :well, :change]

pub fn Tool.label(self) -> Str {
  match self {
    :pour(rock) => rock.label
    :dig => "Dig"
    :oil => "Oil"
    :well => "Well"
    :change => "Change"
  }
}

// A press, as it is in one tick. It keeps its `number` until she lets go, even if she drags it or
// chooses another tool, and `is_new` in just its first tick. `rock` is the one that she last chose
// for pouring.
pub data Press { number: Int, is_new: Bool, place: Vec2, tool: Tool, rock: Rock }

// Returns the reason if it's a press of Change that's refused.
pub fn Press.apply(self, edit world: World, edit mark: Mark, view: View) -> Refusal? {
  if @is_new { mark.take_away() }
  match @tool {
    :pour(rock) => world.pour_rock(rock, @place)
    :dig => world.dig(nearest_column(@place.x))
    :oil => world.open_spring(@place, @number)
    :well => world.drill(mark.aim(@place, world.section, view), @number)

    // Change acts once for each press, however long that's held.
    :change => if @is_new {
      body = body_seen_at(world.section, @place, view)
      refusal = world.change(body, @rock)
      if refusal == :has_oil and body is :bed(bed) { mark.show_in(bed, world.section.strata) }
      return refusal
    }
  }

  none
}
