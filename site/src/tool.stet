// What a press on the section does.
import ./rock { Rock }

pub type Tool = pour(Rock) | dig | oil | well | change

// Why a press of Change did nothing.
pub type Refusal = salt | bedrock | open | same_rock | has_oil

pub const tools: List<Tool> = Rock.all.map(rock => Tool.pour(rock)) + [:dig, :oil, :well, :change]

pub fn Tool.label(self) -> Str {
  match self {
    :pour(rock) => rock.label
    :dig => "Dig"
    :oil => "Oil"
    :well => "Well"
    :change => "Change"
  }
}

// `rock` is the one that she last chose for pouring.
pub fn advice_for(tool: Tool, rock: Rock) -> Text {
  match tool {
    :pour(:clay) => "Hold to pour clay. Oil can't get through it, so it makes the lid of a trap."
    :pour(:ironstone) =>
      "Hold to pour ironstone. It's the heaviest, and drives the salt out fastest."
    :pour(_) => "Press and hold to pour. The salt creeps out from under the load."
    :dig => "Hold to dig. Salt rises where the load is taken off, and a broken trap leaks."
    :well => "Press on a pool of oil to drill down to it. Dig to take a well away."
    :oil => "Press on a deep layer to release oil. It seeps upward until clay or salt stops it."
    :change => "Press on a bed to change all of it into {name_of(rock)}, the rock you last chose."
  }
}

// The mark goes before the refusal does, if its bed runs dry or there's a new landscape.
pub fn Refusal.advice(self, rock: Rock, is_marked: Bool = false) -> Text {
  reason = match self {
    :salt => "The salt can't be changed."
    :bedrock => "The bedrock can't be changed."
    :open => "There's no rock to change in the sea or the sky."
    :same_rock =>
      return "That bed is {name_of(rock)} already. Choose another rock, and then Change."
    :has_oil if is_marked => return "That bed has oil in it, so it can't become clay. Even a trace counts, so drill at the mark."
    :has_oil => return "That bed had oil in it, so it couldn't become clay. Even a trace counts."
  }

  "{reason} Press on a bed to change it into {name_of(rock)}."
}

fn name_of(rock: Rock) -> Text { rock.label.lower_ascii() }
