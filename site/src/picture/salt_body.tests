import ../measures { columns }
import ../world { World }

test "the greater the pressure, the warmer the color, and there are both warm and cool" {
  section = World(:pillows, each(1, 7)).section
  (pressures, stresses) = (section.pressures(), stresses_of(Gauges(section)))
  colors = List
    .filled_by(columns, x => x)
    .sorted_by(x => pressures[x])
    .map(x => stained(white, stresses[x]))
  warmths = colors.map(color => color.r - color.b)
  for k in 1..columns { expect warmths[k - 1] <= warmths[k] }
  expect warmths[0] < -0.2 and warmths[columns - 1] > 0.2
}
