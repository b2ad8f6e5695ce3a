import ./measures { meter }

type Reach = Int where 1 <= it <= 6

// Level sand that's 10 meters thick under clay, with two gaps in it. Salt reaches the ground in a
// bare gap, and otherwise the clay comes down into it.
fn sand_with_gaps(gaps: [Int], are_bare: Bool) -> Section {
  var section = Section(List.filled(columns, 0), :sand)
  for x in 0..columns {
    if not gaps.has(x) { section.strata.deposit(x, 10 * meter) }
  }

  section.strata.lay(:clay)
  for x in 0..columns {
    if not (gaps.has(x) and are_bare) { section.strata.deposit(x, 10 * meter) }
  }

  section
}

test "a drowned spring fills its bed as far as a gap or an end, and then gives no more" (
  left: Reach,
  right: Reach,
  are_bare: Bool,
) {
  x = each(0, 2, 160, columns - 1)
  var section = sand_with_gaps([x - left, x + right], are_bare)
  var field = Oilfield(), spray = Spray()
  field.open_spring(Site { x, bed: 0 }, 1)
  for _ in 0..60 { field.step(edit section, edit spray) }

  for other, stack in section.strata.stacks {
    if x - left < other < x + right {
      expect stack.layers[0].room() == 0
    } else {
      expect stack.oil == 0
    }
  }

  expect section.strata.oil() == section.strata.released
}

test "a drowned spring comes out at the nearer edge of its pool, unless a gap is in the way" {
  (gap, expected) = each((0, 103), (102, 94), (101, 94))
  var section = sand_with_gaps([gap], false)
  for x in 95..103 { _ = section.strata.release_oil(x, 0, 10 * meter) }
  well_up(Site { x: 100, bed: 0 }, edit section.strata)
  expect section.strata.stacks[expected].oil == spring_flow
}
