// All of the sediment, as a row of columns, and the oil that's in it. The salt lies under these
// columns, and has no place for oil at all.
import ./column { Column }
import ./layer { Layer }
import ./measures { X, columns, meter }
import ./rock { Rock }

// Oil runs along a bed at its fastest where its underside slopes by this much in a column. It then
// takes `steps_to_cross` steps to cross one.
const full_slope = 24 * meter
const steps_to_cross = 6

pub type Strata {
  pub readonly stacks: List<Column>,
  pub readonly released: Int = 0,
  pub readonly escaped: Int = 0,
} where stacks.size == columns
  claim every stack in @stacks { stack.layers.size == @stacks[0].layers.size > 0 }
  // All the oil that's been released is still underground, or has escaped.
  claim @released == @stacks.sum(stack => stack.oil) + @escaped

// There's always a youngest bed, which is where new sediment goes.
pub fn Strata.new(first: Rock) -> Strata {
  var empty = Column()
  empty.begin_bed(first)
  Strata { stacks: List.filled(columns, empty) }
}

pub fn Strata.bed_count(self) -> Size { @stacks[0].layers.size }

pub fn Strata.layer(self, x: X, bed: Size) -> Layer { @stacks[x].layers[bed] }

pub fn Strata.youngest_rock(self) -> Rock { @layer(0, @bed_count() - 1).rock }

pub fn Strata.oil(self) -> Int { @stacks.sum(stack => stack.oil) }

// ## Sediment

// Makes new sediment be of this rock, by beginning a bed if the youngest is of another.
pub fn Strata.lay(edit self, rock: Rock) {
  if @youngest_rock() == rock { return }
  for edit stack in @stacks { stack.begin_bed(rock) }
}

pub fn Strata.deposit(edit self, x: X, amount: Size) { @stacks[x].deposit(amount) }

pub fn Strata.erode(edit self, x: X, most: Size) -> Size {
  oil_before = @stacks[x].oil
  amount = @stacks[x].erode(most)
  @escaped += oil_before - @stacks[x].oil
  amount
}

// ## Oil

// Puts new oil into a layer, and returns how much of it fitted.
pub fn Strata.release_oil(edit self, x: X, bed: Size, most: Size) -> Size {
  require bed < @bed_count()

  amount = min(most, @layer(x, bed).room())
  @stacks[x].change_oil(bed, amount)
  @released += amount
  amount
}

spec fn Strata.oil_under(self, bed: Int) -> Int { @stacks.sum(stack => stack.oil_under(bed)) }
spec fn Strata.oil_left_of(self, x: Int) -> Int { @stacks[..x].sum(stack => stack.oil) }
spec fn Strata.oil_right_of(self, x: Int) -> Int { @stacks[x..].sum(stack => stack.oil) }

spec fn Strata.is_unbroken_clay(self, bed: Int) -> Bool {
  every stack in @stacks { stack.layers[bed].is_seal() }
}

// A wall is a column where the salt reaches the ground, or has only clay over it.
spec fn Strata.is_wall(self, x: Int) -> Bool {
  every layer in @stacks[x].layers { layer.thickness == 0 or layer.rock == :clay }
}

spec fn Strata.has_same_rock(self, other: Strata) -> Bool {
  every x in 0..columns { @stacks[x].has_same_rock(other.stacks[x]) }
}

// Lets the oil move for one step. `floors` is the height of the salt's top in each column, and the
// result is how much oil escaped from each.
pub fn Strata.seep(edit self, floors: [Int]) -> List<Size> {
  require floors.size == columns
  claim @has_same_rock(old self) and @released == old @released

  // Oil never gets through an unbroken bed of clay.
  claim every bed in 0..old @bed_count() {
    if (old self).is_unbroken_clay(bed) { @oil_under(bed) == (old self).oil_under(bed) }
  }

  // Nor does either side of a wall ever gain oil from the other.
  claim every x in 0..columns {
    if (old self).is_wall(x) {
      @oil_left_of(x) <= (old self).oil_left_of(x)
        and @oil_right_of(x) <= (old self).oil_right_of(x)
    }
  }

  @spread_along_beds(floors)
  prove every x in 0..columns {
    if (old self).is_wall(x) { @oil_right_of(x) == (old self).oil_right_of(x) }
  }

  @let_oil_rise()
}

fn Strata.let_oil_rise(edit self) -> List<Size> {
  claim @has_same_rock(old self) and @released == old @released
  claim every x in 0..columns { @oil_left_of(x) <= (old self).oil_left_of(x) }
  claim every x in 0..columns { @oil_right_of(x) <= (old self).oil_right_of(x) }
  claim every bed in 0..old @bed_count() {
    if (old self).is_unbroken_clay(bed) { @oil_under(bed) == (old self).oil_under(bed) }
  }

  var leaks = List.filled(columns, Size(0))
  for x in 0..columns {
    if @stacks[x].oil == 0 { continue }
    leaks[x] = @stacks[x].let_oil_rise()
    @escaped += leaks[x]
  }

  leaks
}

fn Strata.spread_along_beds(edit self, floors: [Int]) {
  claim @has_same_rock(old self) and @released == old @released and @escaped == old @escaped
  claim every bed in 0..old @bed_count() { @oil_under(bed) == (old self).oil_under(bed) }
  claim every x in 0..columns {
    if (old self).is_wall(x) { @oil_left_of(x) == (old self).oil_left_of(x) }
  }

  for x in 1..columns {
    if @stacks[x - 1].oil + @stacks[x].oil > 0 { @spread_between(x, floors[x] - floors[x - 1]) }
  }
}

// Moves oil between column x and the one on its left, whose floor is lower by `floor_rise`.
fn Strata.spread_between(edit self, x: X, floor_rise: Int) {
  require x > 0
  claim @has_same_rock(old self) and @released == old @released and @escaped == old @escaped

  // Oil stays in its own bed, and doesn't move where that's missing or is clay on either side.
  claim every bed in 0..old @bed_count() { @oil_under(bed) == (old self).oil_under(bed) }
  claim every bed in 0..old @bed_count() {
    (left, right) = ((old @stacks)[x - 1].layers[bed], (old @stacks)[x].layers[bed])
    if not (left.holds_oil() and right.holds_oil()) {
      @stacks[x - 1].layers[bed] == left and @stacks[x].layers[bed] == right
    }
  }

  claim every other in 0..columns {
    if other != x or (old self).is_wall(x) { @oil_left_of(other) == (old self).oil_left_of(other) }
  }

  var roof_rise = floor_rise
  for bed in 0..@bed_count() {
    (left, right) = (@layer(x - 1, bed), @layer(x, bed))
    roof_rise += right.thickness - left.thickness

    // Oil moves toward the side where its underside is higher, so a pool ends up level.
    rise = roof_rise - right.oil + left.oil
    flow = if rise > 0 { flow_up(left, right, rise) } else { -flow_up(right, left, -rise) }
    @stacks[x - 1].change_oil(bed, -flow)
    @stacks[x].change_oil(bed, flow)
  }
}

fn flow_up(from: Layer, to: Layer, rise: Int) -> Int {
  require rise >= 0
  claim 0 <= result <= min(from.oil, to.room())

  drawn = (from.oil * min(rise, full_slope)).ceil_div(full_slope * steps_to_cross)
  min(min(drawn, from.oil), min(rise / 3, to.room()))
}
