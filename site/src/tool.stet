// What a press on the section does.
import ./rock { Rock }

pub type Tool = pour(Rock) | dig | oil | well

// Why a press of Change did nothing.
pub type Refusal = salt | bedrock | open | same_rock | has_oil

pub const tools: List<Tool> = Rock.all.map(rock => Tool.pour(rock)) + [:dig, :oil, :well]

pub fn Tool.label(self) -> Str {
  match self {
    :pour(rock) => rock.label
    :dig => "Dig"
    :oil => "Oil"
    :well => "Well"
  }
}

pub table advice_for(tool: Tool) -> Str {
  :pour(:clay)      => "Hold to pour clay. Oil can't get through it, so it makes the lid of a trap."
  :pour(:ironstone) => "Hold to pour ironstone. It's the heaviest, and drives the salt out fastest."
  :pour(_)          => "Press and hold to pour. The salt creeps out from under the load."
  :dig              => "Hold to dig. Salt rises where the load is taken off, and a broken trap leaks."
  :well             => "Press on a pool of oil to drill down to it. Dig to take a well away."
  :oil              => "Press on a deep layer to release oil. It seeps upward until clay or salt stops it."
}
