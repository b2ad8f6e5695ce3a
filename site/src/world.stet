// Everything that changes as time passes. None of it is kept on the GPU.
import shading { Vec2, mix, vec2 }
import ./landscape { Landscape }
import ./meadow { Meadow }
import ./measures { X, columns, meter }
import ./oilfield { Oilfield }
import ./pocket { Pocket, no_more_ways, weathering_moves_no_oil }
import ./pour { Pour, spout_for }
import ./rock { Rock }
import ./sea { Sea }
import ./section { Body, Section }
import ./spray { Spray }
import ./view { View, meters, nearest_column }

// The window keeps this many meters of sky above the highest ground.
const headroom = 750

// The rivers wait for this many ticks after a pour, so that a few quick ones make a single bed.
const lull_after_pouring = 75

// They wait for a dig too, or they'd fill the hole as fast as it's dug, but only for the tick that
// it's made in. That tick counts the lull down once before it has any steps.
const lull_after_digging = 2

// A hole reaches this many columns to each side.
const dig_radius = 9

// `top` is the height in meters that the window reaches up to.
pub type World {
  pub readonly section: Section,
  pub readonly sea: Sea,
  pub readonly meadow: Meadow = Meadow(),
  pub readonly pour: Pour = Pour(),
  pub readonly oilfield: Oilfield = Oilfield(),
  pub readonly spray: Spray = Spray(),
  pub readonly steps: Int = 0,
  lull: Int = 0,
  top: F32 = 0,
}
  // Only a step moves oil. Pouring, digging and slumping never add to a layer's oil, and only spill
  // it where they wear the ground down to that layer. Nor do they change a bed's rock.
  claim every pub method except [step, change] {
    @section.strata.has_weathered_from(old @section.strata)
  }
  // Only a step moves salt, and nothing moves the bedrock.
  claim every pub method except [step] { @section.salt == old @section.salt }
  claim every pub method { @section.salt.bedrock == old @section.salt.bedrock }

pub fn World.new(landscape: Landscape, seed: Int) -> World {
  section = landscape.first_bed(seed)
  var world = World { sea: Sea(section), section }
  for _ in 0..landscape.head_start { world.step() }
  world.top = peak_of(world.section) + headroom
  world
}

// The height of the highest ground, or else of the least that the window makes room for.
fn peak_of(section: Section) -> F32 {
  var highest = 1300 * meter
  for x in 0..columns { highest = max(highest, section.surface(x)) }
  meters(highest)
}

// `top` follows the ground smoothly, so ground that's rising may be ahead of it.
pub fn World.view(self, size: Vec2, pixel: F32 = 1) -> View {
  View(size, @top, peak: max(@top - headroom, peak_of(@section)), pixel: pixel)
}

// One step of geological time, which the student can stop or hurry.
pub fn World.step(edit self, has_rivers: Bool = true) {
  spec before = old @section.strata.stacks

  // Salt only moves by creeping under the weight of the rock, as the sea has just left that.
  claim Sea.step.calls.size == 1
  claim every Sea.step(_, laid) returned _ {
    @section.salt == (old @section.salt).after_creeps(laid.loads())
  }

  claim if not has_rivers {
    @section.salt == (old @section.salt).after_creeps((old @section).loads())
  }

  // Oil never gets into a pocket that salt and clay shut off, unless it has a spring in it.
  claim every pocket: Pocket {
    if pocket.has_no_way_in(old @section.strata, @section.strata)
        and not (old @oilfield).has_spring_in(pocket) {
      pocket.oil(@section.strata.stacks) <= pocket.oil(before)
    }
  }

  // Nor does it get out of one, unless that has a well in it or the ground was worn down to its
  // oil.
  claim every pocket: Pocket {
    if pocket.has_no_way_out(old @section.strata, @section.strata)
        and not (old @oilfield).has_well_in(pocket)
        and pocket.stayed_buried(before, @section.strata.stacks) {
      pocket.oil(@section.strata.stacks) >= pocket.oil(before)
    }
  }

  // Nor does it take a short cut, as through a lid that it could only have got round.
  claim every pocket: Pocket {
    every source: Pocket {
      if pocket.draws_only_on(source, old @section.strata, @section.strata)
          and not (old @oilfield).has_spring_in(source) {
        pocket.oil(@section.strata.stacks) <= source.oil(before)
      }
    }
  }

  @steps += 1
  @sea.step(edit @section, has_rivers: has_rivers and @lull == 0)
  @section.step()

  // The rock has now stopped moving, so the oil seeps through it as the step will leave it.
  spec shifted = @section.strata
  proof weathering_moves_no_oil(old @section.strata, shifted)
  @oilfield.step(edit @section, edit @spray)
  proof no_more_ways(shifted, @section.strata, old @section.strata, @section.strata)
  @meadow.step(@section, @sea.level)
}

// A sixtieth of a second of the student's own time, which never stops.
pub fn World.tick(edit self) {
  @lull = if @pour.grains.is_empty() { max(@lull - 1, 0) } else { lull_after_pouring }
  @pour.step(edit @section, @sea.level)
  @section.slump()
  @spray.tick(@section)
  @top = mix(@top, peak_of(@section) + headroom, 0.01)
}

// ## What the tools do

pub fn World.pour_rock(edit self, rock: Rock, place: Vec2) {
  @pour.release(rock, spout_for(place, @section), edit @section)
  @meadow.disturb(nearest_column(place.x))
}

// `press` is the number of the press, which has just one spring or well however far it's dragged.
pub fn World.open_spring(edit self, place: Vec2, press: Int) {
  if @section.porous_site_near(place) is some(site) { @oilfield.open_spring(site, press) }
}

pub fn World.drill(edit self, place: Vec2, press: Int) {
  if @section.porous_site_near(place) is some(site) { @oilfield.drill(site, press) }
}

// Why a change did nothing.
pub type Refusal = not_a_bed(Body) | same_rock | has_oil

// Turns a whole bed into another rock, or else says why not.
pub fn World.change(edit self, body: Body, rock: Rock) -> Refusal? {
  require if body is :bed(bed) { bed < @section.strata.bed_count() }

  // The bed is of the new rock all the way across. Every layer keeps its thickness and its oil, and
  // every other bed keeps its rock.
  claim @section.strata.bed_count() == (old @section).strata.bed_count()
  claim every x in 0..columns {
    every bed, was in (old @section).strata.stacks[x].layers {
      now = @section.strata.layer(x, bed)
      now.thickness == was.thickness
        and now.oil == was.oil
        and now.rock == (if result is none and body == :bed(bed) { rock } else { was.rock })
    }
  }

  // Nothing else is touched, and a press that's refused touches nothing at all.
  claim identical(self, World { ..old self, section: @section })
  claim result is none or identical(self, old self)

  // A bed is only refused if it's that rock already, or if that would put oil in clay.
  claim (result is none)
    == (body is :bed(bed)
      and (any stack in (old @section).strata.stacks { stack.layers[bed].rock != rock })
      and (rock != :clay
        or every stack in (old @section).strata.stacks { stack.layers[bed].oil == 0 }))

  :bed(bed) = body else return :not_a_bed(body)
  if @section.strata.rock_of(bed) == rock { return :same_rock }

  // Oil that was driven out of the bed wouldn't return when she changed it back.
  if rock == :clay and @section.strata.has_oil_in(bed) { return :has_oil }
  @section.strata.change_rock(bed, rock)
  none
}

// This is only for claims, which can't make a call that edits.
fn World.changed(self, bed: Size, rock: Rock) -> World {
  require bed < @section.strata.bed_count()

  var world = self
  _ = world.change(:bed(bed), rock)
  world
}

pub proof fn changing_back_undoes_a_change(world: World, bed: Size, rock: Rock) {
  require bed < world.section.strata.bed_count()
  claim identical(world.changed(bed, rock).changed(bed, world.section.strata.rock_of(bed)), world)
}

// Scoops out a bowl. Salt is never dug, since its amount mustn't change.
pub fn World.dig(edit self, center: X) {
  claim @section.salt == old @section.salt

  // Each column loses the bowl's whole depth, or all that it has, however many beds that takes.
  claim every x in 0..columns {
    @section.strata.stacks[x].thickness
      == max((old @section).strata.stacks[x].thickness - bowl_depth(x, center), 0)
  }

  for x in max(center - dig_radius, 0)..min(center + dig_radius + 1, columns) {
    invariant every other in 0..columns {
      depth = if other < x { bowl_depth(other, center) } else { 0 }
      @section.strata.stacks[other].thickness
        == max((old @section).strata.stacks[other].thickness - depth, 0)
    }

    rock = @section.strata.stacks[x].surface_rock() else continue
    @section.strata.dig(x, bowl_depth(x, center))
    if (x - center) % 4 == 0 { @spray.throw(@section.ground(x), rock.color, vec2(0.35, 11)) }
  }

  @lull = max(@lull, lull_after_digging)
  @meadow.disturb(center)
  @oilfield.remove_wells_near(center)
}

fn bowl_depth(x: X, center: X) -> Size { 35 * max(dig_radius.pow(2) - (x - center).pow(2), 0) }
