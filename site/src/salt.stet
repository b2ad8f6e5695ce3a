// The bed of salt, which lies on the bedrock and creeps from one column into the next.
//
// Loads and pressures are given as the height of salt that would weigh as much.
import ./measures { X, columns, meter }

pub const starting_thickness = 540 * meter
pub const supply = columns * starting_thickness

// Salt may stand still under a difference in pressure that's smaller than this.
const least_push = 40

// Salt that's thinner than this drags on its floor and its roof, and flows more slowly.
const free_thickness = 500 * meter

pub type Salt { pub readonly bedrock: List<Int>, pub readonly thickness: List<Size> }
  where bedrock.size == columns and thickness.size == columns
  // The amount of salt never changes.
  claim @thickness.sum() == supply

pub fn Salt.new(take bedrock: List<Int>) -> Salt {
  require bedrock.size == columns

  Salt { bedrock, thickness: List.filled(columns, starting_thickness) }
}

// The height of the salt's upper surface, which is the floor of all the sediment.
pub fn Salt.top(self, x: X) -> Int { @bedrock[x] + @thickness[x] }

// Pressures are all taken at height 0, so that they can be compared between columns.
pub fn Salt.pressure(self, x: X, load: Int) -> Int { @top(x) + load }

// How much salt has crossed into column x from its left. It's negative if salt went the other way.
pub spec fn crossed(before: Salt, after: Salt, x: X) -> Int {
  before.thickness[..x].sum() - after.thickness[..x].sum()
}

// How much greater the pressure is in the column to the left of x than in x itself.
pub spec fn push(salt: Salt, loads: [Int], x: X) -> Int {
  left = salt.bedrock[x - 1] + salt.thickness[x - 1] + loads[x - 1]
  left - (salt.bedrock[x] + salt.thickness[x] + loads[x])
}

pub spec fn goes_with_the_push(flow: Int, force: Int) -> Bool {
  flow == 0 or (flow > 0 and force > 0) or (flow < 0 and force < 0)
}

// Lets the salt flow for one short while, under a load on each column.
pub fn Salt.creep(edit self, loads: [Int]) {
  require loads.size == columns

  // Salt only ever flows from greater pressure toward less.
  claim every x in 1..columns {
    goes_with_the_push(crossed(old self, self, x), push(old self, loads, x))
  }

  // It does flow whenever it's pushed, unless it has run out.
  claim every x in 1..columns {
    if push(old self, loads, x) >= least_push {
      crossed(old self, self, x) > 0 or @thickness[x - 1] == 0
    }
  }

  claim every x in 1..columns {
    if push(old self, loads, x) <= -least_push {
      crossed(old self, self, x) < 0 or (old @thickness)[x] == 0
    }
  }

  // What crosses would at most level the two pressures, so the salt doesn't overshoot.
  claim every x in 1..columns {
    2 * crossed(old self, self, x).abs() <= push(old self, loads, x).abs()
  }

  // A column stops sinking when its salt runs out.
  claim @bedrock == old @bedrock
  claim every x in 0..columns {
    if (old @thickness)[x] == 0 { @bedrock[x] + @thickness[x] >= (old @bedrock)[x] }
  }

  // Each pressure is read before its column changes, so neither direction gets a head start.
  var left_pressure = @pressure(0, loads[0])
  for x in 1..columns {
    invariant left_pressure == (old self).pressure(x - 1, loads[x - 1])
    invariant every ahead in x..columns { @thickness[ahead] == (old @thickness)[ahead] }
    invariant @thickness[..x].sum() == (old @thickness)[..x].sum()
    invariant every done in 1..x {
      goes_with_the_push(crossed(old self, self, done), push(old self, loads, done))
    }

    invariant every done in 1..x {
      if push(old self, loads, done) >= least_push {
        crossed(old self, self, done) > 0 or @thickness[done - 1] == 0
      }
    }

    invariant every done in 1..x {
      if push(old self, loads, done) <= -least_push {
        crossed(old self, self, done) < 0 or (old @thickness)[done] == 0
      }
    }

    invariant every done in 1..x {
      2 * crossed(old self, self, done).abs() <= push(old self, loads, done).abs()
    }

    right_pressure = @pressure(x, loads[x])
    flow = if left_pressure > right_pressure {
      outflow(left_pressure - right_pressure, @thickness[x - 1])
    } else {
      -outflow(right_pressure - left_pressure, @thickness[x])
    }

    @pass(x, flow)
    left_pressure = right_pressure
  }
}

// Moves salt into column x from the one on its left, or the other way if `flow` is negative.
fn Salt.pass(edit self, x: X, flow: Int) {
  // No column gives more than it has, so none sinks once its salt has run out.
  proved require x > 0 and -@thickness[x] <= flow <= @thickness[x - 1]

  @thickness[x - 1] -= flow
  @thickness[x] += flow
}

// The salt as one step of the world leaves it, which is five creeps under the same loads.
pub spec fn Salt.after_creeps(self, loads: [Int]) -> Salt {
  require loads.size == columns

  @crept(loads).crept(loads).crept(loads).crept(loads).crept(loads)
}

// This is only for claims, which can't make a call that edits.
pub fn Salt.crept(self, loads: [Int]) -> Salt {
  require loads.size == columns

  var salt = self
  salt.creep(loads)
  salt
}

// How much leaves a column of this thickness for a neighbor whose pressure is lower by `force`.
fn outflow(force: Int, thickness: Size) -> Int {
  require force >= 0
  claim 0 <= result <= thickness
  claim if force >= least_push and thickness > 0 { result > 0 }

  // This flow alone can't turn the two pressures round, though those on their far sides may.
  claim 2 * result <= force

  thousandths = 25 + 400 * min(thickness, free_thickness) / free_thickness
  min(force * thousandths / 1000, thickness)
}
