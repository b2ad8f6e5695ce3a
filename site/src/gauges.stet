// The readings that Pressure and the arrows show. The picture only turns them into colors and
// shapes.
import ./load { loads_under }
import ./measures { columns }
import ./salt { crossed, goes_with_the_push, push, supply }
import ./section { Section }

// Both are in millimeters of salt. `excess` is how far each column's pressure is above that of the
// salt as a whole. `drive` is how much greater the pressure is just to its left than just to its
// right, and is 0 at the two ends.
pub type Gauges { pub readonly excess: List<Int>, pub readonly drive: List<Int> }
  where excess.size == columns and drive.size == columns

pub fn Gauges.new(section: Section) -> Gauges {
  spec salt = section.salt
  spec loads = loads_under(section.strata)
  spec next = salt.crept(section.loads())

  // The readings differ by just the push that moves the salt.
  claim every x in 1..columns {
    result.excess[x - 1] - result.excess[x] == push(salt, loads, x)
  }

  claim every x in 1..columns - 1 {
    result.drive[x] == push(salt, loads, x) + push(salt, loads, x + 1)
  }

  // Salt is never about to creep from a column that reads lower into one that reads higher.
  claim every x in 1..columns {
    goes_with_the_push(crossed(salt, next, x), result.excess[x - 1] - result.excess[x])
  }

  // Where it's about to pass through a column, the arrow there points the same way.
  claim every x in 1..columns - 1 {
    (if crossed(salt, next, x) > 0 and crossed(salt, next, x + 1) > 0 { result.drive[x] > 0 })
      and (if crossed(salt, next, x) < 0 and crossed(salt, next, x + 1) < 0 { result.drive[x] < 0 })
  }

  pressures = section.pressures()
  var total = 0
  for x, pressure in pressures { total += pressure * section.salt.thickness[x] }
  Gauges {
    excess: pressures.map(pressure => pressure - total / supply),
    drive: List.filled_by(columns, x => if 0 < x < columns - 1 {
      pressures[x - 1] - pressures[x + 1]
    } else {
      0
    }),
  }
}
