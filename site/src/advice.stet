// The line of advice under the title: its words, and which of them comes first.
import ./rock { Rock }
import ./tool { Tool }
import ./world { Refusal }

const no_trap = "There's no trap here. A trap needs porous rock under clay."
const full = "The section is full, so the rivers have stopped."

// All that the advice goes by. `rock` is the one that she last chose for pouring.
pub data Situation {
  tool: Tool,
  rock: Rock,
  refusal: Refusal?,
  has_rivers: Bool,
  lacks_gpu: Bool,
  lacks_traps: Bool,
  is_full: Bool,
  is_marked: Bool,
}

// The first of these that applies is given.
pub fn Situation.advice(self) -> Text {
  if @lacks_gpu { return "This page needs WebGPU." }
  if @refusal is some(refusal) { return why_refused(refusal, @rock, @is_marked) }

  // Change still has to name its rock.
  if @lacks_traps and @tool == :change { return "{no_trap} {how_to_use(@tool, @rock)}" }
  if @lacks_traps { return no_trap }
  if @is_full and @has_rivers and when_full(@tool) is some(words) { return "{full} {words}" }
  how_to_use(@tool, @rock)
}

// The mark goes before the refusal does, if its bed runs dry or there's a new landscape.
fn why_refused(refusal: Refusal, rock: Rock, is_marked: Bool) -> Text {
  instead = "Press on a bed to change it into {name_of(rock)}."
  match refusal {
    :not_a_bed(:salt) => "The salt can't be changed. {instead}"
    :not_a_bed(:bedrock) => "The bedrock can't be changed. {instead}"
    :not_a_bed(_) => "There's no rock to change in the sea or the sky. {instead}"
    :same_rock => "That bed is {name_of(rock)} already. Choose another rock, and then Change."
    :has_oil if is_marked =>
      "That bed has oil in it, so it can't become clay. Even a trace counts, so drill at the mark."
    :has_oil => "That bed had oil in it, so it couldn't become clay. Even a trace counts."
  }
}

fn when_full(tool: Tool) -> Text? {
  match tool {
    :pour(_) => "Try releasing oil into a deep layer, or go on pouring."
    :dig => "Hold to dig. They'll run again once you've made room."
    :oil | :well | :change => none
  }
}

fn how_to_use(tool: Tool, rock: Rock) -> Text {
  match tool {
    :pour(:clay) => "Hold to pour clay. Oil can't get through it, so it makes the lid of a trap."
    :pour(:ironstone) =>
      "Hold to pour ironstone. It's the heaviest, and drives the salt out fastest."
    :pour(_) => "Press and hold to pour. The salt creeps out from under the load."
    :dig => "Hold to dig. Salt rises where the load is taken off, and a broken trap leaks."
    :well => "Press on a pool of oil to drill down to it. Dig to take a well away."
    :oil => "Press on a deep layer to release oil. It seeps upward until clay or salt stops it."
    :change => "Press on a bed to change all of it into {name_of(rock)}, the rock you last chose."
  }
}

fn name_of(rock: Rock) -> Text { rock.label.lower_ascii() }
