// One column of sediment, from the top of the salt up to the ground.
import ./layer { Layer }
import ./pocket { has_floor, has_lid, is_open, oil_among }
import ./rock { Rock }

// A quarter of a layer's oil can rise out of it in each step.
const steps_to_rise = 4

// The layers are in the order they were laid down, so a bed has the same number in every column.
// The totals are kept because every step needs them. `worn` is all the rock that it has ever lost.
pub type Column {
  pub readonly layers: List<Layer> = [],
  pub readonly thickness: Int = 0,
  pub readonly oil: Int = 0,
  pub readonly worn: Int = 0,
  weight: Int = 0,
}
  // There's never any oil in clay, or more in a layer than it can hold.
  claim every layer in @layers {
    layer.oil <= layer.thickness and (layer.rock != :clay or layer.oil == 0)
  }
  claim @thickness == @layers.sum(layer => layer.thickness)
  claim @oil == @layers.sum(layer => layer.oil)
  claim @weight == @layers.sum(layer => layer.thickness * layer.rock.density)
  claim every method { @worn == old @worn + max(old @thickness - @thickness, 0) }
  claim every method except [change_oil, let_oil_rise, lift_oil_from, change_rock] {
    @has_weathered_from(old self)
  }

// The depth of rock that lies over a bed.
pub spec fn Column.cover(self, bed: Int) -> Int {
  require 0 <= bed < @layers.size

  @layers[bed + 1..].sum(layer => layer.thickness)
}

// More rock has been worn off the column than lay over this bed.
pub spec fn Column.is_worn_down_to(self, bed: Int, before: Column) -> Bool {
  require 0 <= bed < before.layers.size

  @worn - before.worn > before.cover(bed)
}

// Rock may have come and gone, but no oil has moved. No layer has gained any, and a layer has only
// lost some if the ground was worn down to it.
pub spec fn Column.has_weathered_from(self, before: Column) -> Bool {
  @layers.size >= before.layers.size
    and @worn >= before.worn
    and (every bed in before.layers.size..@layers.size { @layers[bed].oil == 0 })
    and every bed, layer in before.layers {
      @layers[bed].rock == layer.rock
        and @layers[bed].oil <= layer.oil
        and (@layers[bed].oil == layer.oil or @is_worn_down_to(bed, before))
        and @cover(bed) >= before.cover(bed) - (@worn - before.worn)
    }
}

pub fn Column.new() -> Column { Column {} }

// The height of salt that would weigh as much as the column does.
pub fn Column.load(self) -> Int { @weight / 100 }

pub fn Column.surface_bed(self) -> Size? { @layers.find_last_where(layer => layer.thickness > 0) }
pub fn Column.surface_rock(self) -> Rock? { @layers[try @surface_bed()].rock }

// The thickness of the youngest bed.
pub fn Column.loose(self) -> Size { @layers.last()?.thickness else 0 }

// These two are heights above the column's floor. The underside is where the oil meets the water.
pub fn Column.roof(self, bed: Size) -> Int { @layers[..=bed].sum(layer => layer.thickness) }
pub fn Column.underside(self, bed: Size) -> Int { @roof(bed) - @layers[bed].oil }

// The height of every layer's roof, if the column's floor is at this one.
pub fn Column.roofs(self, floor: Int) -> List<Int> {
  var heights = List.filled(@layers.size, 0), height = floor
  for bed, layer in @layers {
    height += layer.thickness
    heights[bed] = height
  }

  heights
}

// The bed that lies directly on this one, or none if this one is at the surface.
pub fn Column.bed_above(self, bed: Size) -> Size? {
  for upper in bed + 1..@layers.size {
    if @layers[upper].thickness > 0 { return upper }
  }

  none
}

// The bed that this one lies directly on, or none if this one lies on the salt.
pub fn Column.bed_below(self, bed: Size) -> Size? {
  @layers[..bed].find_last_where(layer => layer.thickness > 0)
}

pub fn Column.begin_bed(edit self, rock: Rock) { @layers.push(Layer { rock }) }

pub fn Column.deposit(edit self, bed: Size, amount: Size) {
  require bed < @layers.size
  claim @thickness == old @thickness + amount

  @layers[bed].thickness += amount
  @thickness += amount
  @weight += amount * @layers[bed].rock.density
}

// Wears away the layer that's at the surface, and returns how much of it went. Any oil that no
// longer fits is lost.
pub fn Column.erode(edit self, most: Size) -> Size {
  claim result <= most and @thickness == old @thickness - result

  bed = @surface_bed() else return 0
  amount = min(most, @layers[bed].thickness)
  spilled = max(amount - (@layers[bed].thickness - @layers[bed].oil), 0)
  @layers[bed].oil -= spilled
  @oil -= spilled
  @layers[bed].thickness -= amount
  @thickness -= amount
  @worn += amount
  @weight -= amount * @layers[bed].rock.density
  amount
}

// One layer is now of this rock, and nothing else is different but the weight.
pub spec fn Column.is_changed_from(self, before: Column, bed: Int, rock: Rock) -> Bool {
  @layers.size == before.layers.size
    and @worn == before.worn
    and every other, was in before.layers {
      @layers[other] == (if other == bed { Layer { ..was, rock } } else { was })
    }
}

pub fn Column.change_rock(edit self, bed: Size, rock: Rock) {
  require bed < @layers.size
  proved require rock != :clay or @layers[bed].oil == 0
  claim @is_changed_from(old self, bed, rock)

  @weight += @layers[bed].thickness * (rock.density - @layers[bed].rock.density)
  @layers[bed].rock = rock
}

pub spec fn Column.oil_under(self, bed: Int) -> Int { @layers[..bed].sum(layer => layer.oil) }

pub spec fn Column.has_same_rock(self, other: Column) -> Bool {
  @layers.size == other.layers.size and @worn == other.worn and every bed, layer in other.layers {
    @layers[bed].rock == layer.rock and @layers[bed].thickness == layer.thickness
  }
}

// Puts oil into a layer, or takes it out if the amount is negative.
pub fn Column.change_oil(edit self, bed: Size, amount: Int) {
  require bed < @layers.size

  // This is what keeps oil out of clay, so it isn't left to a check at run time.
  proved require -@layers[bed].oil <= amount <= @layers[bed].room()
  claim every other in 0..=@layers.size {
    @oil_under(other) == (old self).oil_under(other) + (if bed < other { amount } else { 0 })
  }

  claim every beds: Set<Int> {
    oil_among(beds, self) == oil_among(beds, old self) + (if beds.has(bed) { amount } else { 0 })
  }

  @layers[bed].oil += amount
  @oil += amount
}

pub spec fn Column.has_risen_from(self, before: Column) -> Bool {
  every beds: Set<Int> {
    (if has_floor(beds, before) { oil_among(beds, self) <= oil_among(beds, before) })
      and (if has_lid(beds, before) { oil_among(beds, self) >= oil_among(beds, before) })
  }
}

// There's no clay among the beds from `from` up to but not including `to`.
spec fn Column.is_unsealed(self, from: Int, to: Int) -> Bool {
  require 0 <= from and to <= @layers.size

  every bed in from..to { not @layers[bed].is_seal() }
}

// At least a quarter as much oil as a layer held has since gone up through its roof.
spec fn Column.has_given_up_oil(self, bed: Int, before: Column) -> Bool {
  require 0 <= bed < before.layers.size == @layers.size

  4 * (before.oil_under(bed + 1) - @oil_under(bed + 1)) >= before.layers[bed].oil
}

// Lets oil rise from each layer into those above. Returns how much reached the ground and got away.
pub fn Column.let_oil_rise(edit self) -> Size {
  claim @oil == old @oil - result and @has_same_rock(old self)

  // No oil gets past clay, in either direction.
  claim every bed, layer in old @layers {
    if layer.is_seal() { @oil_under(bed) == (old self).oil_under(bed) }
  }

  // Oil never sinks.
  claim every bed in 0..@layers.size { @oil_under(bed) <= (old self).oil_under(bed) }

  // It only ever goes from a layer into the one that lies on it, or from the top into the air.
  claim @has_risen_from(old self)

  // Only clay holds oil down. With none over it, oil rises however thin the beds in its way are.
  claim every bed in 0..@layers.size {
    if @is_unsealed(bed, @layers.size) { @has_given_up_oil(bed, old self) }
  }

  // It rises under clay too, until all the rock between it and the clay is full.
  claim every upper, layer in @layers {
    every bed in 0..upper {
      if @is_unsealed(bed, upper + 1) and layer.oil < layer.thickness {
        @has_given_up_oil(bed, old self)
      }
    }
  }

  // Going from the top down keeps oil from rising twice in one step.
  var escaped = 0
  for bed in reverse 0..@layers.size {
    invariant every lower in 0..bed { @layers[lower].oil == (old @layers)[lower].oil }
    invariant every done in bed..@layers.size {
      if @is_unsealed(done, @layers.size) { @has_given_up_oil(done, old self) }
    }

    if @layers[bed].oil > 0 { escaped += @lift_oil_from(bed) }
  }

  escaped
}

// Sends some of a layer's oil upward, to fill each layer in turn until it meets clay. So a thin bed
// is no bottleneck. Returns how much reached the ground.
fn Column.lift_oil_from(edit self, bed: Size) -> Size {
  proved require bed < @layers.size and @layers[bed].oil > 0
  claim @oil == old @oil - result and @has_same_rock(old self) and @has_risen_from(old self)
  claim every other in 0..=@layers.size { @oil_under(other) <= (old self).oil_under(other) }
  claim every other, layer in old @layers {
    if layer.is_seal() { @oil_under(other) == (old self).oil_under(other) }
  }

  claim every lower in 0..bed { @layers[lower].oil == (old @layers)[lower].oil }
  claim every upper in bed + 1..@layers.size { @layers[upper].oil >= (old @layers)[upper].oil }
  claim if @is_unsealed(bed, @layers.size) { @has_given_up_oil(bed, old self) }
  claim every upper in bed + 1..@layers.size {
    if @is_unsealed(bed, upper + 1) and @layers[upper].oil < @layers[upper].thickness {
      @has_given_up_oil(bed, old self)
    }
  }

  rising = @layers[bed].oil.ceil_div(steps_to_rise)
  var left = rising
  spec var below = bed
  for upper in bed + 1..@layers.size {
    invariant @oil == old @oil and @has_same_rock(old self) and @has_risen_from(old self)
    invariant 0 <= left <= @layers[bed].oil and @is_unsealed(bed, upper)
    invariant @oil_under(bed + 1) == (old self).oil_under(bed + 1) - rising + left
    invariant every done in bed + 1..upper {
      left == 0 or @layers[done].oil == @layers[done].thickness
    }

    invariant bed <= below < upper and is_open((old @layers)[below])
    invariant every between in below + 1..upper { (old @layers)[between].thickness == 0 }
    invariant every beds: Set<Int> {
      (if has_floor(beds, old self) and beds.has(below) { beds.has(bed) })
        and (if has_lid(beds, old self) and beds.has(bed) { beds.has(below) })
    }

    if @layers[upper].thickness == 0 { continue }
    if left == 0 or not @layers[upper].rock.is_porous { return 0 }
    amount = min(left, @layers[upper].room())
    @change_oil(bed, -amount)
    @change_oil(upper, amount)
    left -= amount
    spec below = upper
  }

  @change_oil(bed, -left)
  left
}
