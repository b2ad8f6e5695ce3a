// One column of sediment, from the top of the salt up to the ground.
import ./rock { Rock }

// The part of one bed that's in one column. Where the bed is missing, its thickness is 0.
pub data Layer { rock: Rock, thickness: Size = 0 }

// The layers are in the order they were laid down, so a bed has the same number in every column.
// The totals are kept because every step needs them.
pub type Column {
  pub readonly layers: List<Layer> = [],
  pub readonly thickness: Int = 0,
  weight: Int = 0,
}
  claim @thickness == @layers.sum(layer => layer.thickness)
  claim @weight == @layers.sum(layer => layer.thickness * layer.rock.density)

pub fn Column.new() -> Column { Column {} }

// The height of salt that would weigh as much as the column does.
pub fn Column.load(self) -> Int { @weight / 100 }

// The thickness of the youngest bed.
pub fn Column.loose(self) -> Size { @layers.last()?.thickness else 0 }

pub fn Column.begin_bed(edit self, rock: Rock) { @layers.push(Layer { rock }) }

// Adds to the youngest bed.
pub fn Column.deposit(edit self, amount: Size) {
  require not @layers.is_empty()
  claim @thickness == old @thickness + amount

  youngest = @layers.size - 1
  @layers[youngest].thickness += amount
  @thickness += amount
  @weight += amount * @layers[youngest].rock.density
}

// Wears away the layer that's at the surface, and returns how much of it went.
pub fn Column.erode(edit self, most: Size) -> Size {
  claim result <= most and @thickness == old @thickness - result

  bed = @layers.find_last_where(layer => layer.thickness > 0) else return 0
  amount = min(most, @layers[bed].thickness)
  @layers[bed].thickness -= amount
  @thickness -= amount
  @weight -= amount * @layers[bed].rock.density
  amount
}
