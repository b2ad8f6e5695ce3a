test "plants grow on dry soil, but not on salt or under water" {
  var section = Section(List.filled_by(columns, x => if x < 100 { 0 } else { 500 * meter }), :sand)
  for x in 0..200 { section.strata.deposit(x, 50 * meter) }
  var meadow = Meadow()
  for _ in 0..200 { meadow.step(section, 800 * meter) }
  expect [meadow.growth[50], meadow.growth[150], meadow.growth[250]] == [0, 1, 0]

  for _ in 0..40 { meadow.step(section, 2000 * meter) }
  expect meadow.growth[150] == 0
}
