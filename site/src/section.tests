// Level salt under 200 meters of sand.
fn level_section() -> Section {
  var section = Section(List.filled(columns, 0), :sand)
  for x in 0..columns { section.strata.deposit(x, 200 * meter) }
  section
}

fn sediment_in(section: Section) -> Int { section.strata.stacks.sum(stack => stack.thickness) }

// Fills every hollow to just above the mean height of the ground.
fn fill_hollows(edit section: Section) {
  heights = List.filled_by(columns, x => section.surface(x))
  level = heights.sum() / columns + meter
  for x, height in heights { section.strata.deposit(x, max(level - height, 0)) }
}

test "a load is shared evenly to both sides, and none is lost at an end" (x: X) {
  var section = Section(List.filled(columns, 0), :sand)
  section.strata.deposit(x, 169 * meter)
  loads = section.loads()
  expect loads.sum() == 202_800
  expect loads.count(load => load > 0) <= 25
  if 12 <= x < columns - 12 {
    expect [loads[x - 12], loads[x], loads[x + 12]] == [1200, 15_600, 1200]
  }
}

test "a pile sinks into the salt, and lifts the ground beside it" {
  var section = level_section()
  for x in 150..170 { section.strata.deposit(x, 100 * meter) }
  (pile, beside) = (section.surface(160), section.surface(130))
  for _ in 0..100 { section.step() }
  expect section.surface(160) < pile - 40 * meter
  expect section.surface(130) > beside + 5 * meter
}

test "a tower of sediment slumps into a heap, and none is lost" {
  var section = level_section()
  section.strata.deposit(160, 500 * meter)
  before = sediment_in(section)
  for _ in 0..100 { section.step() }
  expect sediment_in(section) == before
  for x in 1..columns {
    expect (section.surface(x) - section.surface(x - 1)).abs() < 8 * meter
  }
}

test "a heap that slumps keeps its rock, whatever is being poured elsewhere" {
  var section = level_section()
  section.strata.lay(:red_sand)
  section.strata.deposit(160, 500 * meter)
  section.strata.lay(:clay)
  for _ in 0..100 { section.step() }
  expect section.strata.layer(162, 1).thickness > 10 * meter
  expect section.strata.stacks.all(stack => stack.layers[2].thickness == 0)
}

test "a basin that's kept filled sinks to the bedrock, between walls of salt" {
  var section = level_section()
  for x in 150..170 { section.strata.deposit(x, 100 * meter) }
  for _ in 0..5600 {
    section.step()
    fill_hollows(edit section)
  }

  thickness = section.salt.thickness
  expect thickness[160] == 0
  expect thickness[100..160].any(here => here > 2 * salt.starting_thickness)
  expect thickness[160..220].any(here => here > 2 * salt.starting_thickness)
}

test "oil in rock that slumps is spilled, and isn't carried onto the clay beside it" {
  var section = level_section()
  section.strata.lay(:clay)
  for x in 0..columns { section.strata.deposit(x, meter) }
  section.strata.lay(:red_sand)
  section.strata.deposit(160, 100 * meter)
  _ = section.strata.release_oil(160, 2, 100 * meter)
  _ = section.strata.release_oil(160, 0, 30 * meter)
  section.slump()

  tower = section.strata.stacks[160]
  expect tower.worn == 100 * meter - tower.layers[2].thickness > 50 * meter
  expect section.strata.escaped == tower.worn and tower.layers[0].oil == 30 * meter
  expect section.strata.oil() == tower.oil
}
