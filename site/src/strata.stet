// All of the sediment, as a row of columns, and the oil that's in it. The salt lies under these
// columns, and has no place for oil at all.
import ./column { Column }
import ./layer { Layer }
import ./measures { X, columns, meter }
import ./pocket {
  Pocket, a_part_has_no_more, changed_in_one_column, has_no_more_oil, no_more_in_any_column,
  no_more_ways, same_rock_same_ways, whole_stretch,
}
import ./pool { Part, is_one_pool }
import ./rock { Rock }
import ./section { Site }

// Oil runs along a bed at its fastest where its underside slopes by this much in a column. It then
// takes `steps_to_cross` steps to cross one.
const full_slope = 12 * meter
const steps_to_cross = 6

// Running along a layer that's no thicker than this, oil would take too long to level a pool.
const thin_layer = 6 * meter

// No more than this passes through a pool in one step. That's twice what a spring gives, and little
// enough that a trap isn't siphoned dry over its spill point.
const most_leveled = 10 * meter

// In one step, the water under a pool rises no more than this past that in the next lowest layer.
const most_lead = meter

// `last_laid` is the rock that the youngest bed was laid as, whatever it's been changed into since.
pub type Strata {
  pub readonly stacks: List<Column>,
  last_laid: Rock,
  pub readonly released: Int = 0,
  pub readonly escaped: Int = 0,
  pub readonly pumped: Int = 0,
} where stacks.size == columns
  claim every stack in @stacks { stack.layers.size == @stacks[0].layers.size > 0 }
  // A bed is of one rock, all the way across.
  claim every stack in @stacks {
    every bed, layer in stack.layers { layer.rock == @stacks[0].layers[bed].rock }
  }
  // All the oil that's been released is still underground, has escaped or has been pumped out.
  claim @released == @stacks.sum(stack => stack.oil) + @escaped + @pumped
  // Only the first three move oil, and only the last changes a bed's rock.
  claim every pub method except [seep, release_oil, pump_oil, change_rock] {
    @has_weathered_from(old self)
  }

pub spec fn Strata.has_weathered_from(self, before: Strata) -> Bool {
  every x in 0..columns { @stacks[x].has_weathered_from(before.stacks[x]) }
}

// There's always a youngest bed, which is where new sediment goes.
pub fn Strata.new(first: Rock) -> Strata {
  var empty = Column()
  empty.begin_bed(first)
  Strata { stacks: List.filled(columns, empty), last_laid: first }
}

pub fn Strata.bed_count(self) -> Size { @stacks[0].layers.size }

pub fn Strata.layer(self, x: X, bed: Size) -> read Layer { @stacks[x].layers[bed] }

pub fn Strata.youngest_bed(self) -> Size { @bed_count() - 1 }

pub fn Strata.rock_of(self, bed: Size) -> Rock { @layer(0, bed).rock }

pub fn Strata.oil(self) -> Int { @stacks.sum(stack => stack.oil) }

// ## Sediment

// Makes new sediment be of this rock, by beginning a bed if the youngest is of another. A bed that
// has been changed into this rock stays one of its own.
pub fn Strata.lay(edit self, rock: Rock) {
  if @rock_of(@youngest_bed()) == rock and @last_laid == rock { return }
  for edit stack in @stacks { stack.begin_bed(rock) }
  @last_laid = rock
}

pub fn Strata.deposit(edit self, x: X, amount: Size) { @deposit_in(x, @youngest_bed(), amount) }

pub fn Strata.deposit_in(edit self, x: X, bed: Size, amount: Size) {
  require bed < @bed_count()

  @stacks[x].deposit(bed, amount)
}

// Moves rock from the top of one column to the top of another. It stays in its own bed, unless it
// lands on a younger one, which it then mixes into.
pub fn Strata.slide(edit self, from: X, to: X, most: Size) {
  bed = @stacks[from].surface_bed() else return
  amount = @erode(from, most)
  @stacks[to].deposit(max(bed, @stacks[to].surface_bed() else 0), amount)
}

pub fn Strata.erode(edit self, x: X, most: Size) -> Size {
  oil_before = @stacks[x].oil
  amount = @stacks[x].erode(most)
  @escaped += oil_before - @stacks[x].oil
  amount
}

// Takes this depth of rock off a column, through as many beds as that needs, or else all there is.
pub fn Strata.dig(edit self, x: X, depth: Size) {
  claim @stacks[x].thickness == max((old @stacks)[x].thickness - depth, 0)
  claim every other in 0..columns {
    other == x or @stacks[other].thickness == (old @stacks)[other].thickness
  }

  floor = max(@stacks[x].thickness - depth, 0)
  while @stacks[x].thickness > floor { _ = @erode(x, @stacks[x].thickness - floor) }
}

pub fn Strata.has_oil_in(self, bed: Size) -> Bool {
  require bed < @bed_count()
  claim result == any stack in @stacks { stack.layers[bed].oil > 0 }

  @stacks.any(stack => stack.layers[bed].oil > 0)
}

pub fn Strata.change_rock(edit self, bed: Size, rock: Rock) {
  require bed < @bed_count()
  proved require rock != :clay or every stack in @stacks { stack.layers[bed].oil == 0 }
  claim identical(self, Strata { ..old self, stacks: @stacks })
  claim every x in 0..columns { @stacks[x].is_changed_from((old @stacks)[x], bed, rock) }

  for edit stack in @stacks { stack.change_rock(bed, rock) }
}

// ## Oil

// Puts new oil into a layer, and returns how much of it fitted.
pub fn Strata.release_oil(edit self, x: X, bed: Size, most: Size) -> Size {
  require bed < @bed_count()
  claim @has_same_rock(old self) and has_no_more_oil(old self, self)
  claim result == most or @layer(x, bed).room() == 0
  claim every pocket: Pocket {
    pocket.oil(@stacks) == pocket.oil(old @stacks) + (if pocket.has(x, bed) { result } else { 0 })
  } by {
    changed_in_one_column(pocket, old @stacks, @stacks, x)
  }

  amount = min(most, @layer(x, bed).room())
  @stacks[x].change_oil(bed, amount)
  @released += amount
  amount
}

// Takes oil out of a layer through a well, and returns how much there was to take.
pub fn Strata.pump_oil(edit self, x: X, bed: Size, most: Size) -> Size {
  require bed < @bed_count()
  claim @has_same_rock(old self)
  claim every pocket: Pocket {
    pocket.oil(@stacks) == pocket.oil(old @stacks) - (if pocket.has(x, bed) { result } else { 0 })
  } by {
    changed_in_one_column(pocket, old @stacks, @stacks, x)
  }

  amount = min(most, @layer(x, bed).oil)
  @stacks[x].change_oil(bed, -amount)
  @pumped += amount
  amount
}

spec fn Strata.oil_under(self, bed: Int) -> Int { @stacks.sum(stack => stack.oil_under(bed)) }
spec fn Strata.oil_left_of(self, x: Int) -> Int { @stacks[..x].sum(stack => stack.oil) }
spec fn Strata.oil_right_of(self, x: Int) -> Int { @stacks[x..].sum(stack => stack.oil) }

pub spec fn Strata.is_unbroken_clay(self, bed: Int) -> Bool {
  every stack in @stacks { stack.layers[bed].is_seal() }
}

// A wall is a column where the salt reaches the ground, or has only clay over it.
pub spec fn Strata.is_wall(self, x: Int) -> Bool {
  every layer in @stacks[x].layers { layer.thickness == 0 or layer.rock == :clay }
}

pub spec fn Strata.has_same_rock(self, other: Strata) -> Bool {
  every x in 0..columns { @stacks[x].has_same_rock(other.stacks[x]) }
}

// Lets the oil move for one step. `floors` is the height of the salt's top in each column, and the
// result is how much oil escaped from each.
pub fn Strata.seep(edit self, floors: [Int]) -> List<Size> {
  require floors.size == columns
  claim @has_same_rock(old self) and @released == old @released and @pumped == old @pumped

  // Oil only gets into a pocket, or out of one, by a way that's open to it.
  claim every pocket: Pocket {
    if pocket.has_no_way_in(old self, self) { pocket.oil(@stacks) <= pocket.oil(old @stacks) }
  }

  claim every pocket: Pocket {
    if pocket.has_no_way_out(old self, self) { pocket.oil(@stacks) >= pocket.oil(old @stacks) }
  }

  // Nor does it take a short cut, as through a lid that it could only have got round.
  claim every pocket: Pocket {
    every source: Pocket {
      if pocket.draws_only_on(source, old self, self) {
        pocket.oil(@stacks) <= source.oil(old @stacks)
      }
    }
  }

  // Oil never gets through an unbroken bed of clay.
  claim every bed in 0..old @bed_count() {
    if (old self).is_unbroken_clay(bed) { @oil_under(bed) == (old self).oil_under(bed) }
  }

  // Nor does either side of a wall ever gain oil from the other.
  claim every x in 0..columns {
    if (old self).is_wall(x) {
      @oil_left_of(x) <= (old self).oil_left_of(x)
        and @oil_right_of(x) <= (old self).oil_right_of(x)
    }
  }

  @level_pools(floors)
  proof same_rock_same_ways(self, old self)
  @spread_along_beds(floors)
  proof same_rock_same_ways(self, old self)
  proof a_part_has_no_more(@stacks)
  leaks = @let_oil_rise()
  proof no_more_ways(old self, old self, old self, self)
  leaks
}

fn Strata.let_oil_rise(edit self) -> List<Size> {
  claim @has_same_rock(old self) and @released == old @released and @pumped == old @pumped
  claim every x in 0..columns { @oil_left_of(x) <= (old self).oil_left_of(x) }
  claim every x in 0..columns { @oil_right_of(x) <= (old self).oil_right_of(x) }
  claim every bed in 0..old @bed_count() {
    if (old self).is_unbroken_clay(bed) { @oil_under(bed) == (old self).oil_under(bed) }
  }

  claim every pocket: Pocket {
    if pocket.has_floors(old self) { pocket.oil(@stacks) <= pocket.oil(old @stacks) }
  } by {
    no_more_in_any_column(pocket, @stacks, old @stacks)
  }

  claim every pocket: Pocket {
    if pocket.has_lids(old self) { pocket.oil(@stacks) >= pocket.oil(old @stacks) }
  } by {
    no_more_in_any_column(pocket, old @stacks, @stacks)
  }

  var leaks = List.filled(columns, Size(0))
  for x in 0..columns {
    invariant every ahead in x..columns { identical(@stacks[ahead], (old @stacks)[ahead]) }
    invariant every done in 0..x { @stacks[done].has_risen_from((old @stacks)[done]) }

    if @stacks[x].oil == 0 { continue }
    leaks[x] = @stacks[x].let_oil_rise()
    @escaped += leaks[x]
  }

  leaks
}

// The oil has only moved within the pools that there were, and none has crossed clay or a wall.
spec fn Strata.is_leveled_from(self, before: Strata) -> Bool {
  @has_same_rock(before)
    and @released == before.released
    and @pumped == before.pumped
    and @escaped == before.escaped
    and (every bed in 0..before.bed_count() {
      if before.is_unbroken_clay(bed) { @oil_under(bed) == before.oil_under(bed) }
    })
    and (every x in 0..columns {
      if before.is_wall(x) { @oil_left_of(x) == before.oil_left_of(x) }
    })
    and (every pocket: Pocket {
      if pocket.has_whole_pools(before, before) { pocket.oil(@stacks) == pocket.oil(before.stacks) }
    })
}

// Without this, a pool would hang down one side of a dome, or over dry rock in the bed below.
fn Strata.level_pools(edit self, floors: [Int]) {
  claim @is_leveled_from(old self)

  for found in pool.find(self, floors) { @level(found) }
}

// Takes oil from where a pool's underside is lowest, and puts it where that's highest.
fn Strata.level(edit self, found: [Part]) {
  claim every before: Strata {
    if is_one_pool(found, before) and (old self).is_leveled_from(before) {
      @is_leveled_from(before)
    }
  }

  // Most of a pool is above all its water, and has nowhere to go.
  with_room = found.filter(part => part.layer(self).room() > 0)
  highest = with_room.map(part => part.underside(self)).max() else return
  parts =
    found.filter(part => part.underside(self) <= highest).sorted_by(part => part.underside(self))
  var low = 0, high = parts.size - 1, left = most_leveled
  while low < high and left > 0 {
    (from, to) = (parts[low], parts[high])
    halfway = (to.underside(self) - from.underside(self)) / 2
    if halfway <= 0 { return }

    // The water rises evenly, so that it cuts the pool off as soon as it's up to a spill point.
    past_next = parts[low + 1].underside(self) - from.underside(self) + most_lead
    given = min(from.layer(self).oil, min(halfway, past_next))
    taken = min(to.layer(self).room(), halfway)
    amount = min(min(given, taken), left)
    @carry(from.site, to.site, amount)
    left -= amount
    if amount == given { low += 1 }
    if amount == taken { high -= 1 }
  }
}

fn Strata.carry(edit self, from: Site, to: Site, amount: Size) {
  require from.bed < @bed_count() and to.bed < @bed_count()
  proved require amount <= min(@layer(from.x, from.bed).oil, @layer(to.x, to.bed).room())
  claim @has_same_rock(old self)
  claim @released == old @released and @pumped == old @pumped and @escaped == old @escaped
  claim every bed in 0..@bed_count() {
    if (from.bed < bed) == (to.bed < bed) { @oil_under(bed) == (old self).oil_under(bed) }
  }

  claim every x in 0..columns {
    if (from.x < x) == (to.x < x) { @oil_left_of(x) == (old self).oil_left_of(x) }
  }

  claim every pocket: Pocket {
    if pocket.has(from.x, from.bed) == pocket.has(to.x, to.bed) {
      pocket.oil(@stacks) == pocket.oil(old @stacks)
    }
  }

  @stacks[from.x].change_oil(from.bed, -amount)
  spec midway = @stacks
  @stacks[to.x].change_oil(to.bed, amount)
  prove every pocket: Pocket {
    if pocket.has(from.x, from.bed) == pocket.has(to.x, to.bed) {
      pocket.oil(@stacks) == pocket.oil(old @stacks)
    }
  } by {
    changed_in_one_column(pocket, old @stacks, midway, from.x)
    changed_in_one_column(pocket, midway, @stacks, to.x)
  }
}

// The oil has only moved along its own beds, and none has crossed a wall.
spec fn Strata.is_sideways_from(self, before: Strata) -> Bool {
  @has_same_rock(before)
    and @released == before.released
    and @pumped == before.pumped
    and @escaped == before.escaped
    and (every bed in 0..before.bed_count() { @oil_under(bed) == before.oil_under(bed) })
    and (every x in 0..columns {
      if before.is_wall(x) { @oil_left_of(x) == before.oil_left_of(x) }
    })
    and (every pocket: Pocket {
      if pocket.has_walls(before) { pocket.oil(@stacks) == pocket.oil(before.stacks) }
    })
}

fn Strata.spread_along_beds(edit self, floors: [Int]) {
  claim @is_sideways_from(old self)

  for x in 1..columns {
    if @stacks[x - 1].oil + @stacks[x].oil > 0 { @spread_between(x, floors[x] - floors[x - 1]) }
  }
}

// Moves oil between column x and the one on its left, whose floor is lower by `floor_rise`.
fn Strata.spread_between(edit self, x: X, floor_rise: Int) {
  require x > 0
  claim @is_sideways_from(old self)

  var roof_rise = floor_rise
  for bed in 0..@bed_count() {
    (left, right) = (@layer(x - 1, bed), @layer(x, bed))
    roof_rise += right.thickness - left.thickness
    can_flow = left.oil + right.oil > 0 and left.room() + right.room() > 0
    if can_flow and left.holds_oil() and right.holds_oil() {
      @exchange(bed, x - 1, x, roof_rise - right.oil + left.oil)
    }
  }
}

// Oil moves toward the side where its underside is higher, so a pool ends up level. `rise` is how
// much higher it is on the right.
fn Strata.exchange(edit self, bed: Size, left: X, right: X, rise: Int) {
  require bed < @bed_count() and left < right

  // The bed has to be there all the way, or oil could cross a pocket's wall.
  proved require every x in left..=right { @stacks[x].layers[bed].holds_oil() }
  claim @is_sideways_from(old self)

  (on_left, on_right) = (@layer(left, bed), @layer(right, bed))
  flow = if rise > 0 {
    flow_up(on_left, on_right, rise)
  } else {
    -flow_up(on_right, on_left, -rise)
  }

  @stacks[left].change_oil(bed, -flow)
  spec midway = @stacks
  @stacks[right].change_oil(bed, flow)
  prove every pocket: Pocket {
    if pocket.has_walls(old self) { pocket.oil(@stacks) == pocket.oil(old @stacks) }
  } by {
    whole_stretch(pocket, old self, bed, left, right)
    changed_in_one_column(pocket, old @stacks, midway, left)
    changed_in_one_column(pocket, midway, @stacks, right)
  }
}

fn flow_up(from: Layer, to: Layer, rise: Int) -> Int {
  require rise >= 0
  proved require to.oil <= to.thickness
  claim 0 <= result <= min(from.oil, to.room())

  // A thin layer that's full is left as a pipe for its pool, or it would be a bottleneck.
  if from.oil == from.thickness <= thin_layer { return 0 }
  drawn = (from.oil * min(rise, full_slope)).ceil_div(full_slope * steps_to_cross)
  min(min(drawn, from.oil), min(rise / 3, to.room()))
}
