import ./rock { Rock }

pub fn column_of(layers: [(Rock, Size)]) -> Column {
  var column = Column()
  for (rock, thickness) in layers {
    column.begin_bed(rock)
    column.deposit(thickness)
  }

  column
}

test "a column's load depends on what it's made of" {
  expect column_of([(:sand, 1000)]).load() == 1200
  expect column_of([(:sand, 1000), (:ironstone, 2000)]).load() == 4100
}

test "erosion takes the uppermost rock that's there, one layer at a time" {
  var column = column_of([(:sand, 1000), (:clay, 30), (:limestone, 0)])
  expect column.erode(100) == 30
  expect column.erode(100) == 100
  expect column.layers.map(layer => layer.thickness) == [900, 0, 0]
}

test "bare salt doesn't erode" {
  var column = column_of([(:sand, 0)])
  expect column.erode(100) == 0
}
