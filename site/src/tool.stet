// What a press on the section does.
import shading { Vec2 }
import ./mark { Mark }
import ./rock { Rock }
import ./survey { named_at }
import ./view { View, nearest_column }
import ./world { Refusal, World }

pub type Tool = pour(Rock) | dig | oil | well | change

pub const tools: List<Tool> = Rock.all.map(rock => Tool.pour(rock)) + [:dig, :oil, :well, :change]

pub fn Tool.label(self) -> Str {
  match self {
    :pour(rock) => rock.label
    :dig => "Dig"
    :oil => "Oil"
    :well => "Well"
    :change => "Change"
  }
}

// A press, as it is in one tick. It keeps its `number` until she lets go, even if she drags it or
// chooses another tool, and `is_new` in just its first tick. `rock` is the one that she last chose
// for pouring.
pub data Press { number: Int, is_new: Bool, place: Vec2, tool: Tool, rock: Rock }

// Returns the reason if it's a press of Change that's refused.
pub fn Press.apply(self, edit world: World, edit mark: Mark, view: View) -> Refusal? {
  if @is_new { mark.take_away() }
  match @tool {
    :pour(rock) => world.pour_rock(rock, @place)
    :dig => world.dig(nearest_column(@place.x))
    :oil => world.open_spring(@place, @number)
    :well => world.drill(mark.aim(@place, world.section, view), @number)

    // Change acts once for each press, however long that's held.
    :change => if @is_new {
      body = named_at(world.section, @place, view)
      refusal = world.change(body, @rock)
      if refusal == :has_oil and body is :bed(bed) { mark.show_in(bed, world.section.strata) }
      return refusal
    }
  }

  none
}

// `rock` is the one that she last chose for pouring.
pub fn advice_for(tool: Tool, rock: Rock) -> Text {
  match tool {
    :pour(:clay) => "Hold to pour clay. Oil can't get through it, so it makes the lid of a trap."
    :pour(:ironstone) =>
      "Hold to pour ironstone. It's the heaviest, and drives the salt out fastest."
    :pour(_) => "Press and hold to pour. The salt creeps out from under the load."
    :dig => "Hold to dig. Salt rises where the load is taken off, and a broken trap leaks."
    :well => "Press on a pool of oil to drill down to it. Dig to take a well away."
    :oil => "Press on a deep layer to release oil. It seeps upward until clay or salt stops it."
    :change => "Press on a bed to change all of it into {name_of(rock)}, the rock you last chose."
  }
}

// The mark goes before the refusal does, if its bed runs dry or there's a new landscape.
pub fn advice_on(refusal: Refusal, rock: Rock, is_marked: Bool = false) -> Text {
  reason = match refusal {
    :not_a_bed(:salt) => "The salt can't be changed."
    :not_a_bed(:bedrock) => "The bedrock can't be changed."
    :not_a_bed(_) => "There's no rock to change in the sea or the sky."
    :same_rock =>
      return "That bed is {name_of(rock)} already. Choose another rock, and then Change."
    :has_oil if is_marked => return "That bed has oil in it, so it can't become clay. Even a trace counts, so drill at the mark."
    :has_oil => return "That bed had oil in it, so it couldn't become clay. Even a trace counts."
  }

  "{reason} Press on a bed to change it into {name_of(rock)}."
}

fn name_of(rock: Rock) -> Text { rock.label.lower_ascii() }
