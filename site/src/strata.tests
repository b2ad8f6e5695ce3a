// A bed of sand that's 100 meters thick, under a bed of `lid`.
fn covered_sand(lid: Rock) -> Strata {
  var strata = Strata(:sand)
  for x in 0..columns { strata.deposit(x, 100 * meter) }
  strata.lay(lid)
  for x in 0..columns { strata.deposit(x, 10 * meter) }
  strata
}

// An arch whose crest is at column 100, and whose sides drop by 10 meters in each column.
fn arch() -> List<Int> { List.filled_by(columns, x => -10 * meter * (x - 100).abs()) }

fn seep_for(edit strata: Strata, floors: [Int], steps: Int) {
  for _ in 0..steps { _ = strata.seep(floors) }
}

fn strip(edit strata: Strata, x: X) {
  while strata.erode(x, 1000 * meter) > 0 {}
}

test "oil climbs an arch from either side, and makes a pool with a level underside" {
  var strata = covered_sand(:clay)
  _ = strata.release_oil(each(70, 130), 0, 65 * meter)
  seep_for(edit strata, arch(), 1000)
  for x, expected in [0, 5, 15, 25, 15, 5, 0] {
    expect (strata.layer(97 + x, 0).oil - expected * meter).abs() < 20
  }

  expect strata.escaped == 0
}

test "a pool that fills the crest is pushed over it, and stands level on both sides" {
  var strata = covered_sand(:clay)
  for x in 100..130 { _ = strata.release_oil(x, 0, 100 * meter) }
  seep_for(edit strata, arch(), 1500)
  expect strata.layer(100, 0).room() == 0
  for x in [85, 115] { expect (strata.layer(x, 0).oil - 50 * meter).abs() < meter }
}

test "under a porous lid, the oil all escapes" {
  var strata = covered_sand(:limestone)
  _ = strata.release_oil(70, 0, 90 * meter)
  seep_for(edit strata, arch(), 1000)
  expect strata.oil() == 0 and strata.escaped == 90 * meter
}

test "oil gathers against salt that has cut through its bed" {
  var strata = covered_sand(:clay)
  strip(edit strata, 90)
  _ = strata.release_oil(70, 0, 30 * meter)
  seep_for(edit strata, arch(), 1000)
  expect (strata.layer(89, 0).oil - 20 * meter).abs() < 20
  expect strata.stacks[90..].all(stack => stack.oil == 0)
}

test "a hole in the clay drains the trap, at the hole" {
  var strata = covered_sand(:clay)
  _ = strata.release_oil(100, 0, 90 * meter)
  seep_for(edit strata, arch(), 200)
  _ = strata.erode(100, 10 * meter)
  leaks = strata.seep(arch())
  expect leaks[100] == leaks.sum() > 0
  seep_for(edit strata, arch(), 2000)
  expect strata.oil() < 100
}

test "no oil can be released into clay, and no more than fits into sand" {
  var strata = covered_sand(:clay)
  expect strata.release_oil(5, 1, meter) == 0
  expect strata.release_oil(5, 0, 500 * meter) == 100 * meter
}

// Red sand with a gap at column 90, under clay and on sand, with this much clay between the two.
// The red sand is full right up to the gap, so it would act as a pipe if it could.
fn soaked_up_to_a_gap(parting: Size) -> Strata {
  var strata = covered_sand(:clay)
  for x in 0..columns { _ = strata.erode(x, 10 * meter - parting) }
  for rock in [Rock.red_sand, :clay] {
    strata.lay(rock)
    for x in 0..columns {
      if x != 90 or rock == :clay { strata.deposit(x, 20 * meter) }
    }
  }

  for x in 80..90 { _ = strata.release_oil(x, 2, 20 * meter) }
  strata
}

test "oil stops where its bed pinches out, if the thinnest clay parts it from the sand below" {
  var strata = soaked_up_to_a_gap(1)
  seep_for(edit strata, arch(), 500)
  expect strata.stacks[..90].sum(stack => stack.layers[2].oil) == 200 * meter
}

test "oil gets under a gap in its bed, but only what has filled down to the sand there" {
  var strata = soaked_up_to_a_gap(0)
  seep_for(edit strata, arch(), 500)
  for x, expected in [0, 10, 20, 0] {
    expect (strata.stacks[87 + x].oil - expected * meter).abs() < 20
  }
}

test "oil that doesn't fill its bed never sinks into the sand below" {
  var strata = covered_sand(:red_sand)
  strata.lay(:clay)
  for x in 0..columns { strata.deposit(x, meter) }
  _ = strata.release_oil(70, 1, 9 * meter)
  for _ in 0..500 {
    _ = strata.seep(arch())
    expect strata.stacks.all(stack => stack.layers[0].oil == 0)
  }

  expect strata.layer(100, 1).oil == 9 * meter
}

test "a short lid of the thinnest clay keeps the oil that's under it" {
  var strata = covered_sand(:clay)
  for x in 0..columns {
    _ = strata.erode(x, 10 * meter - (if 90 <= x <= 110 { 1 } else { 0 }))
  }

  strata.lay(:limestone)
  for x in 0..columns { strata.deposit(x, 50 * meter) }
  _ = strata.release_oil(100, 0, 90 * meter)
  seep_for(edit strata, arch(), 500)
  expect strata.stacks[90..=110].sum(stack => stack.layers[0].oil) == 90 * meter
}
