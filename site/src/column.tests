import ./rock { Rock }

fn column_of(layers: [(Rock, Size)]) -> Column {
  var column = Column()
  for (rock, thickness) in layers {
    column.begin_bed(rock)
    column.deposit(column.layers.size - 1, thickness)
  }

  column
}

test "a column's load depends on what it's made of" {
  expect column_of([(:sand, 1000)]).load() == 1200
  expect column_of([(:sand, 1000), (:ironstone, 2000)]).load() == 4100
}

test "erosion takes the uppermost rock that's there, one layer at a time" {
  var column = column_of([(:sand, 1000), (:clay, 30), (:limestone, 0)])
  expect column.erode(100) == 30
  expect column.erode(100) == 100
  expect column.layers.map(layer => layer.thickness) == [900, 0, 0]
}

test "bare salt doesn't erode" {
  var column = column_of([(:sand, 0)])
  expect column.erode(100) == 0
}

fn oil_in(column: Column) -> List<Size> { column.layers.map(layer => layer.oil) }

test "oil rises through porous rock and past missing clay, and gathers under clay that's there" {
  var column = column_of([(:sand, 900), (:clay, 0), (:limestone, 200), (:clay, 1), (:sand, 900)])
  column.change_oil(0, 500)
  expect column.let_oil_rise() == 0
  expect oil_in(column) == [375, 0, 125, 0, 0]
  for _ in 0..100 { expect column.let_oil_rise() == 0 }
  expect oil_in(column) == [300, 0, 200, 0, 0]
}

test "with no clay over it, all of the oil gets away" {
  var column = column_of([(:clay, 100), (:sand, 900), (:ironstone, 50)])
  column.change_oil(1, 500)
  var escaped = 0
  for _ in 0..100 { escaped += column.let_oil_rise() }
  expect escaped == 500 and column.oil == 0
}

test "eroding a layer spills only the oil that no longer fits" {
  var column = column_of([(:sand, 900)])
  column.change_oil(0, 500)
  _ = column.erode(400)
  expect column.oil == 500
  _ = column.erode(100)
  expect column.oil == 400
}
