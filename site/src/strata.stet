// All of the sediment, as a row of columns.
import ./column { Column }
import ./measures { X, columns }
import ./rock { Rock }

pub type Strata { pub readonly stacks: List<Column> } where stacks.size == columns

// There's always a youngest bed, which is where new sediment goes.
pub fn Strata.new(first: Rock) -> Strata {
  var empty = Column()
  empty.begin_bed(first)
  Strata { stacks: List.filled(columns, empty) }
}

pub fn Strata.bed_count(self) -> Size { @stacks[0].layers.size }

pub fn Strata.youngest_rock(self) -> Rock { @stacks[0].layers[@bed_count() - 1].rock }

// Makes new sediment be of this rock, by beginning a bed if the youngest is of another.
pub fn Strata.lay(edit self, rock: Rock) {
  if @youngest_rock() == rock { return }
  for edit stack in @stacks { stack.begin_bed(rock) }
}

pub fn Strata.deposit(edit self, x: X, amount: Size) { @stacks[x].deposit(amount) }

pub fn Strata.erode(edit self, x: X, most: Size) -> Size { @stacks[x].erode(most) }
