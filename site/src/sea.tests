// Level salt under sand that's 200 meters thick, with a hollow on the left and a hill on the right.
fn uneven_section() -> Section {
  var section = Section(List.filled(columns, 0), :red_sand)
  for x in 0..columns {
    meters = if x < 20 { 100 } else if x >= 300 { 500 } else { 200 }
    section.strata.deposit(x, meters * meter)
  }

  section
}

fn layers_at(section: Section, x: Int) -> List<Int> {
  section.strata.stacks[x].layers.map(layer => layer.thickness)
}

test "a hollow collects more than a plain does, and a hill is worn down" {
  var section = uneven_section()
  var sea = Sea(section)
  sea.step(edit section)
  (hollow, plain, hill) = (layers_at(section, 10), layers_at(section, 150), layers_at(section, 310))
  expect hollow[1] > 2 * plain[1] > 0
  expect hill[1] == 0 and hill[0] < 500 * meter
  expect hollow[0] == 100 * meter
}

test "each season lays a bed of its own" {
  var section = uneven_section()
  var sea = Sea(section)
  for _ in 0..3 * steps_per_season { sea.step(edit section) }
  rocks = section.strata.stacks[150].layers.map(layer => layer.rock)
  expect rocks == [:red_sand, :sand, :clay, :limestone]
}

test "once the section is full, the sea draws back and lays nothing more" {
  var section = uneven_section()
  var sea = Sea(section)
  for x in 0..columns { section.strata.deposit(x, brim) }
  before = section.strata
  for _ in 0..1000 { sea.step(edit section) }
  expect is_full(section) and not sea.is_settling and section.strata == before
  expect section.surface(10) < sea.level < mean_surface(section) < section.surface(310)
}
