import ./measures { meter }

test "the readings follow the bedrock, the salt and the weight of the rock" {
  // The bedrock is 10 meters higher on the left, and there's ironstone on the right.
  var section =
    Section(List.filled_by(columns, x => if x < 80 { 10 * meter } else { 0 }), :ironstone)
  for x in 240..columns { section.strata.deposit(x, 200 * meter) }
  gauges = Gauges(section)

  // A quarter of the salt bears 290 meters, and a quarter stands 10 higher, so the mean is 75 up.
  for (x, expected) in [(0, -65), (160, -75), (319, 215)] {
    expect (gauges.excess[x] - expected * meter).abs() <= 1
  }

  expect [79, 80, 160].map(x => gauges.drive[x]) == [10 * meter, 10 * meter, 0]
  expect gauges.drive[228..252].all(drive => drive < 0)
}

test "the mean is that of the salt, so a column that has none has no say in it" {
  var section = Section(List.filled(columns, 0), :ironstone)
  for x in 0..10 { section.strata.deposit(x, 3000 * meter) }
  for _ in 0..600 { section.step() }
  expect section.salt.thickness[..10].all(thickness => thickness == 0)

  excess = Gauges(section).excess
  var total = 0
  for x, thickness in section.salt.thickness { total += excess[x] * thickness }
  expect total.abs() < supply
}
