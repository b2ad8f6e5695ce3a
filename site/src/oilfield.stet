// The oil that the student releases, from the springs where it comes in to the seeps and wells
// where it leaves.
import shading { random, vec2 }
import ./drops { Drop }
import ./measures { X, columns }
import ./pocket { Pocket, a_part_has_no_more, is_open, same_rock_same_ways, whole_stretch }
import ./section { Section, Site }
import ./spray { Spray }
import ./strata { Strata }
import ./view { meters }
import ./well { Well }

pub const oil_color: u32 = 0x1c1009

// A spring gives this much oil in each step, and runs on for a while after it's let go.
const spring_flow = 5000
const spring_steps = 240

// A new spring or well takes the place of any that's within this many columns, so it can be
// dragged.
const spacing = 10

pub data Spring { site: Site, steps_left: Int }

pub type Oilfield {
  pub readonly springs: List<Spring> = [],
  pub readonly drops: List<Drop> = [],
  pub readonly wells: List<Well> = [],
  steps: Int = 0,
}

pub fn Oilfield.new() -> Oilfield { Oilfield {} }

pub fn Oilfield.open_spring(edit self, site: Site) {
  @springs.retain(spring => (spring.site.x - site.x).abs() > spacing)
  @springs.push(Spring { site, steps_left: spring_steps })
}

pub fn Oilfield.drill(edit self, site: Site) {
  if @wells.any(well => well.site == site) { return }
  @remove_wells_near(site.x)
  @wells.push(Well(site))
}

pub fn Oilfield.remove_wells_near(edit self, x: X) {
  @wells.retain(well => (well.site.x - x).abs() > spacing)
}

pub spec fn Oilfield.has_spring_in(self, pocket: Pocket) -> Bool {
  any spring in @springs { pocket.has(spring.site.x, spring.site.bed) }
}

pub spec fn Oilfield.has_well_in(self, pocket: Pocket) -> Bool {
  any well in @wells { pocket.has(well.site.x, well.site.bed) }
}

pub fn Oilfield.step(edit self, edit section: Section, edit spray: Spray) {
  spec before = old section.strata
  claim section.salt == old section.salt and section.strata.has_same_rock(before)

  // Besides the ways that are open to it, oil only comes in at a spring, and goes out at a well.
  claim every pocket: Pocket {
    if pocket.has_no_way_in(before) and not (old self).has_spring_in(pocket) {
      pocket.oil(section.strata.stacks) <= pocket.oil(before.stacks)
    }
  }

  claim every pocket: Pocket {
    if pocket.has_no_way_out(before) and not (old self).has_well_in(pocket) {
      pocket.oil(section.strata.stacks) >= pocket.oil(before.stacks)
    }
  }

  claim every pocket: Pocket {
    every source: Pocket {
      if pocket.draws_only_on(source, before) and not (old self).has_spring_in(source) {
        pocket.oil(section.strata.stacks) <= source.oil(before.stacks)
      }
    }
  }

  @steps += 1
  @run_springs(edit section)
  proof same_rock_same_ways(section.strata, before)
  proof a_part_has_no_more(section.strata.stacks)
  if section.strata.oil() > 0 { @show_leaks(section.seep(), section, edit spray) }
  @run_wells(edit section)
  for edit drop in @drops { drop.step(section) }
  @drops.retain(drop => drop.life > 0)
}

fn Oilfield.run_wells(edit self, edit section: Section) {
  spec before = old section.strata
  claim section.strata.has_same_rock(before)
  claim every pocket: Pocket {
    pocket.oil(section.strata.stacks) <= pocket.oil(before.stacks)
  }

  claim every pocket: Pocket {
    (old self).has_well_in(pocket) or pocket.oil(section.strata.stacks) == pocket.oil(before.stacks)
  }

  for edit well in @wells { well.step(edit section) }
}

fn Oilfield.run_springs(edit self, edit section: Section) {
  spec before = old section.strata
  claim section.strata.has_same_rock(before)
  claim every pocket: Pocket {
    pocket.oil(section.strata.stacks) >= pocket.oil(before.stacks)
  }

  claim every pocket: Pocket {
    if pocket.has_walls(before) and not (old self).has_spring_in(pocket) {
      pocket.oil(section.strata.stacks) == pocket.oil(before.stacks)
    }
  }

  for edit spring in @springs {
    spring.steps_left -= 1
    outlet = outlet_for(spring.site, section.strata) else continue
    prove every pocket: Pocket {
      if pocket.has_walls(before) {
        pocket.has(outlet.x, outlet.bed) == pocket.has(spring.site.x, spring.site.bed)
      }
    } by {
      whole_stretch(
        pocket,
        before,
        outlet.bed,
        min(outlet.x, spring.site.x),
        max(outlet.x, spring.site.x),
      )
    }

    _ = section.strata.release_oil(outlet.x, outlet.bed, spring_flow)
    if outlet == spring.site and @steps % 5 == 0 {
      @drops.push(Drop(outlet, section, @steps + outlet.x))
    }
  }

  @springs.retain(spring => spring.steps_left > 0)
}

// A spring that's drowned in its own oil pushes it out at the nearest edge of the pool, which it
// can only reach along its own bed.
fn outlet_for(site: Site, strata: Strata) -> Site? {
  claim if result is some(outlet) { outlet.bed == site.bed and reaches(site, outlet.x, strata) }

  edges = [-1, 1].filter_map(direction => edge_of_pool(site, direction, strata))
  Site { x: try edges.min_by(x => (x - site.x).abs()), bed: site.bed }
}

// The site's bed is open all the way from there to column `to`.
spec fn reaches(site: Site, to: X, strata: Strata) -> Bool {
  site.bed < strata.bed_count()
    and every x in min(site.x, to)..=max(site.x, to) { is_open(strata.stacks[x].layers[site.bed]) }
}

fn edge_of_pool(site: Site, direction: Int, strata: Strata) -> X? {
  proved require direction == -1 or direction == 1
  claim if result is some(edge) { reaches(site, edge, strata) }

  for distance in 0..columns {
    x = try X.of(site.x + distance * direction)
    layer = strata.layer(x, site.bed)
    if not layer.holds_oil() { return none }
    if layer.room() >= spring_flow or layer.oil == 0 { return x }
  }

  none
}

// The faster oil is leaking from a column, the more often it spurts.
fn Oilfield.show_leaks(self, leaks: [Size], section: Section, edit spray: Spray) {
  for x in 0..columns {
    if leaks[x] > 0 and random(@steps * columns + x) < meters(leaks[x]) * 0.7 {
      spray.throw(section.ground(x), oil_color, vec2(0.1, 8))
    }
  }
}
