// What the load on the salt is. This says it plainly for the claims, and never runs. Section.loads
// is the code that's proved to give the same.
import ./column { Column }
import ./measures { columns }
import ./strata { Strata }

// The height of salt that would weigh as much as a column's rock. Its oil and the sea are left out.
pub spec fn weight_of(stack: Column) -> Int {
  stack.layers.sum(layer => layer.thickness * layer.rock.density) / 100
}

// The section's ends act as mirrors.
pub spec fn reflected(values: [Int], x: Int) -> Int {
  require values.size == columns and -columns <= x < 2 * columns

  if x < 0 { values[-1 - x] } else if x < columns { values[x] } else { values[2 * columns - 1 - x] }
}

// The mean of a column's value and those of the six on each side.
pub spec fn mean_around(values: [Int], x: Int) -> Int {
  require values.size == columns and 0 <= x < columns

  range_list(x - 6, x + 7).sum(near => reflected(values, near)) / 13
}

pub spec fn shared(values: [Int]) -> [Int] {
  require values.size == columns

  range_list(0, columns).map(x => mean_around(values, x))
}

// Sharing the weights twice spreads each over the twelve columns on either side.
pub spec fn loads_under(strata: Strata) -> [Int] { shared(shared(strata.stacks.map(weight_of))) }

// No load is lighter than all the rock within twelve columns of it, or heavier. So even rock drives
// no salt, and rock that's further off has no say.
pub proof fn load_is_like_the_rock_nearby(strata: Strata, x: Int, least: Int, most: Int) {
  require 0 <= x < columns
  require every near in max(x - 12, 0)..min(x + 13, columns) {
    least <= weight_of(strata.stacks[near]) <= most
  }

  claim least <= loads_under(strata)[x] <= most

  weights = strata.stacks.map(weight_of)
  prove every near in max(x - 6, 0)..min(x + 7, columns) {
    least <= shared(weights)[near] <= most
  } by {
    mean_is_between(weights, near, least, most)
  }

  mean_is_between(shared(weights), x, least, most)
}

proof fn mean_is_between(values: [Int], x: Int, least: Int, most: Int) {
  require values.size == columns and 0 <= x < columns
  require every near in max(x - 6, 0)..min(x + 7, columns) { least <= values[near] <= most }
  claim least <= mean_around(values, x) <= most

  sum_bounds(range_list(x - 6, x + 7), near => reflected(values, near), least, most)
}
