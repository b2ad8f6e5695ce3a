// The oil that the student releases, from the springs where it comes in to the seeps and wells
// where it leaves.
import shading { random, vec2 }
import ./drops { Drop }
import ./measures { X, column_width, columns, meter }
import ./pocket {
  Pocket, a_part_has_no_more, floors_keep_out, full_layer_feeds, has_no_more_oil, is_fed_by,
  is_open_at, no_more_ways, stays_fed,
}
import ./pool
import ./section { Section, Site }
import ./spray { Spray }
import ./strata { Strata }
import ./view { meters }
import ./well { Well }

pub const oil_color: u32 = 0x1c1009

// A spring gives this much oil in each step, and runs on for a while after it's let go.
const spring_flow = 5000
const spring_steps = 240

// A new spring or well takes the place of any in its own bed that's within this many columns, which
// is 400 meters. Dig removes wells from as far.
const spacing = 10

// `press` is the number of the press that put it there.
pub data Spring { site: Site, press: Int, steps_left: Int }

pub type Oilfield {
  pub readonly springs: List<Spring> = [],
  pub readonly drops: List<Drop> = [],
  pub readonly wells: List<Well> = [],
  steps: Int = 0,
}

pub fn Oilfield.new() -> Oilfield { Oilfield {} }

pub fn Oilfield.open_spring(edit self, site: Site, press: Int) {
  // The press now has one spring, here, and there's no other near it in this bed.
  claim @springs.count(spring => spring.press == press) == 1
  claim every spring in @springs {
    if spring.press == press { spring.site == site } else { are_apart(spring.site, site) }
  }

  // It takes nothing else away.
  claim identical(@wells, old @wells)
  claim every spring in old @springs {
    if spring.press != press and are_apart(spring.site, site) { @springs.has(spring) }
  }

  @springs.retain(spring => spring.press != press and not is_crowding(spring.site, site))
  @springs.push(Spring { site, press, steps_left: spring_steps })
}

pub fn Oilfield.drill(edit self, site: Site, press: Int) {
  // The same goes for a well.
  claim @wells.count(well => well.press == press) == 1
  claim every well in @wells {
    if well.press == press { well.site == site } else { are_apart(well.site, site) }
  }

  claim identical(@springs, old @springs)
  claim every well in old @wells {
    if well.press != press and are_apart(well.site, site) {
      any kept in @wells { identical(kept, well) }
    }
  }

  // One that's in this very layer isn't drilled all over again.
  var drilled = @wells.first_where(well => well.site == site) else Well(site, press)
  drilled.press = press
  @wells.retain(well => well.press != press and not is_crowding(well.site, site))
  @wells.push(drilled)
}

fn is_crowding(a: Site, b: Site) -> Bool { a.bed == b.bed and (a.x - b.x).abs() <= spacing }

spec fn are_apart(a: Site, b: Site) -> Bool {
  a.bed != b.bed or (a.x - b.x).abs() * column_width > 400 * meter
}

pub fn Oilfield.remove_wells_near(edit self, x: X) {
  @wells.retain(well => (well.site.x - x).abs() > spacing)
}

pub spec fn Oilfield.has_spring_in(self, pocket: Pocket) -> Bool {
  any spring in @springs { pocket.has(spring.site.x, spring.site.bed) }
}

pub spec fn Oilfield.has_well_in(self, pocket: Pocket) -> Bool {
  any well in @wells { pocket.has(well.site.x, well.site.bed) }
}

pub fn Oilfield.step(edit self, edit section: Section, edit spray: Spray) {
  spec before = old section.strata
  claim section.salt == old section.salt and section.strata.has_same_rock(before)

  // Besides the ways that are open to it, oil only comes in at a spring, and goes out at a well.
  claim every pocket: Pocket {
    if pocket.has_no_way_in(before, section.strata) and not (old self).has_spring_in(pocket) {
      pocket.oil(section.strata.stacks) <= pocket.oil(before.stacks)
    }
  }

  claim every pocket: Pocket {
    if pocket.has_no_way_out(before, section.strata) and not (old self).has_well_in(pocket) {
      pocket.oil(section.strata.stacks) >= pocket.oil(before.stacks)
    }
  }

  claim every pocket: Pocket {
    every source: Pocket {
      if pocket.draws_only_on(source, before, section.strata)
          and not (old self).has_spring_in(source) {
        pocket.oil(section.strata.stacks) <= source.oil(before.stacks)
      }
    }
  }

  // Only a full layer lets oil down. Wells go first and springs last, so any that does is full when
  // the step begins or when it ends.
  @steps += 1
  @run_wells(edit section)
  spec pumped = section.strata
  proof a_part_has_no_more(section.strata.stacks)
  if section.strata.oil() > 0 { @show_leaks(section.seep(), section, edit spray) }
  spec seeped = section.strata
  @run_springs(edit section)
  proof no_more_ways(pumped, seeped, before, section.strata)
  proof no_more_ways(section.strata, section.strata, before, section.strata)
  for edit drop in @drops { drop.step(section) }
  @drops.retain(drop => drop.life > 0)
}

fn Oilfield.run_wells(edit self, edit section: Section) {
  spec before = old section.strata
  claim section.strata.has_same_rock(before) and has_no_more_oil(section.strata, before)
  claim every pocket: Pocket {
    pocket.oil(section.strata.stacks) <= pocket.oil(before.stacks)
  }

  claim every pocket: Pocket {
    (old self).has_well_in(pocket) or pocket.oil(section.strata.stacks) == pocket.oil(before.stacks)
  }

  for edit well in @wells { well.step(edit section) }
}

fn Oilfield.run_springs(edit self, edit section: Section) {
  spec before = old section.strata
  claim section.strata.has_same_rock(before) and has_no_more_oil(before, section.strata)
  claim every pocket: Pocket {
    pocket.oil(section.strata.stacks) >= pocket.oil(before.stacks)
  }

  claim every pocket: Pocket {
    every source: Pocket {
      if pocket.draws_only_on(source, section.strata, section.strata)
          and not (old self).has_spring_in(source) {
        pocket.oil(section.strata.stacks) == pocket.oil(before.stacks)
      }
    }
  }

  for edit spring in @springs {
    spring.steps_left -= 1
    layer = section.strata.layer(spring.site.x, spring.site.bed)
    if not layer.holds_oil() { continue }
    is_drowned = layer.oil > 0 and layer.room() < spring_flow
    spec earlier = section.strata
    well_up(spring.site, edit section.strata)
    proof no_more_ways(earlier, earlier, section.strata, section.strata)
    if not is_drowned and @steps % 5 == 0 {
      @drops.push(Drop(spring.site, section, @steps + spring.site.x))
    }
  }

  @springs.retain(spring => spring.steps_left > 0)
}

// Gives a spring's oil for one step. What doesn't fit in a layer goes on into those that it
// touches, and fills each column before the next. So a drowned spring comes out at its pool's
// nearest edge.
fn well_up(spring: Site, edit strata: Strata) {
  proved require is_open_at(strata, spring)
  claim strata.has_same_rock(old strata) and has_no_more_oil(old strata, strata)
  claim every pocket: Pocket { pocket.oil(strata.stacks) >= pocket.oil(old strata.stacks) }
  claim every pocket: Pocket {
    every source: Pocket {
      if pocket.draws_only_on(source, strata, strata) and not source.has(spring.x, spring.bed) {
        pocket.oil(strata.stacks) == pocket.oil(old strata.stacks)
      }
    }
  }

  var left = spring_flow, filled = Set<Site>(), waiting = Deque.of([spring])
  while waiting.pop_front() is some(site) {
    invariant left > 0 and every next in waiting { is_fed_by(strata, spring, next) }

    if filled.has(site) { continue }
    spec earlier = strata
    left -= strata.release_oil(site.x, site.bed, left)
    proof no_more_ways(earlier, earlier, strata, strata)
    proof stays_fed(earlier, strata, spring)
    proof floors_keep_out(strata, spring, site)
    if left == 0 { return }
    filled.add(site)
    for other in pool.touching(strata, site) {
      proof full_layer_feeds(strata, spring, site, other)
      if other.x == site.x { waiting.push_front(other) } else { waiting.push_back(other) }
    }
  }
}

// The faster oil is leaking from a column, the more often it spurts.
fn Oilfield.show_leaks(self, leaks: [Size], section: Section, edit spray: Spray) {
  for x in 0..columns {
    if leaks[x] > 0 and random(@steps * columns + x) < meters(leaks[x]) * 0.7 {
      spray.throw(section.ground(x), oil_color, vec2(0.1, 8))
    }
  }
}
