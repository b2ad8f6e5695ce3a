// A well is a steel pipe from the ground down to one layer, whose oil it pumps out.
import shading { Vec2, mix, vec2 }
import ./section { Section, Site }
import ./view { meters }

const steps_to_drill = 90
const pump_rate = 1500

// The deck stands this many meters clear of the ground or the sea.
const clearance = 14

// `press` is the number of the press that put it there. `flow` follows how hard the well is
// pumping, from 0.0 to 1.0.
pub type Well {
  pub readonly site: Site,
  pub press: Int,
  drilled: Int = 0,
  pub readonly flow: F32 = 0,
}

pub fn Well.new(site: Site, press: Int) -> Well { Well { site, press } }

pub fn Well.step(edit self, edit section: Section) {
  if @drilled < steps_to_drill {
    @drilled += 1
    return
  }

  pumped = section.strata.pump_oil(@site.x, @site.bed, pump_rate)
  @flow = mix(@flow, F32(pumped) / F32(pump_rate), 0.05)
}

pub fn Well.deck(self, section: Section, sea_level: Int) -> Vec2 {
  vec2(F32(@site.x), meters(max(section.surface(@site.x), sea_level)) + clearance)
}

// The pipe ends just under the layer's roof, where the oil gathers.
pub fn Well.tip(self, section: Section) -> Vec2 {
  goal =
    vec2(F32(@site.x), meters(section.roof(@site.x, @site.bed))).mix(section.middle_of(@site), 0.3)
  section.ground(@site.x).mix(goal, F32(@drilled) / F32(steps_to_drill))
}
