import ../helpers/worlds { run }
import ../landscape { Landscape }
import ../world { World }

// How much salt crosses into column x from its left.
fn flow_into(x: Int, before: Salt, after: Salt) -> Int {
  before.thickness[..x].sum() - after.thickness[..x].sum()
}

test "each arrow that can be seen points the way that the salt goes in the next step" {
  var world = World(each(Landscape.dawn, :pillows), each(1, 7))
  hard_push = each<F32>(0.3, 1.3)
  var seen = 0
  for _ in 0..10 {
    run(edit world, 40, has_rivers: true)
    view = world.view(vec2(957, 600))
    before = copy world.section.salt
    shown = arrows(before, Gauges(world.section), hard_push, view)
    world.step()
    for arrow in shown.filter(it => it.strength.abs() > 0.15) {
      place = view.to_section(arrow.at)
      x = place.x.round().to_int_clamped(1, columns - 2)
      flow = flow_into(x, before, world.section.salt) + flow_into(x + 1, before, world.section.salt)
      expect flow != 0 and (flow > 0) == (arrow.strength > 0)
      expect meters(before.bedrock[x]) < place.y < meters(before.top(x))
      seen += 1
    }
  }

  expect seen > 20
}
