// The whole cross-section: sediment that presses on salt, and rides up and down on it.
import shading { Vec2, vec2 }
import ./load { loads_under, mean_around, reflected, shared }
import ./measures { X, columns, meter }
import ./rock { Rock }
import ./salt { Salt }
import ./strata { Strata }
import ./view { meters, nearest_column }

// Rock is stiff, so a column's weight is shared with those that are up to twice this far away. That
// sets the width of the domes, which would otherwise be spikes.
const stiffness = 6

// The ground slides where it rises by more than this from one column to the next. The youngest bed
// is still loose, and slides sooner.
const steepest_rock = 20 * meter
const steepest_loose = 7 * meter

const creeps_per_step = 5

pub data Section { salt: Salt, strata: Strata }

// One layer, by its column and its bed.
pub data Site { x: X, bed: Size }

// What's at a place. `open` is the sea or the sky.
pub type Body = bed(Size) | salt | bedrock | open

pub fn Section.new(take bedrock: List<Int>, first: Rock) -> Section {
  Section { salt: Salt(bedrock), strata: Strata(first) }
}

// ## Finding places

// The height of the ground, or of the sea floor.
pub fn Section.surface(self, x: X) -> Int { @salt.top(x) + @strata.stacks[x].thickness }

pub fn Section.ground(self, x: X) -> Vec2 { vec2(F32(x), meters(@surface(x))) }

pub fn Section.roof(self, x: X, bed: Size) -> Int { @salt.top(x) + @strata.stacks[x].roof(bed) }

// The height at which a layer's oil meets the water below it.
pub fn Section.underside(self, x: X, bed: Size) -> Int {
  @salt.top(x) + @strata.stacks[x].underside(bed)
}

pub fn Section.middle_of(self, site: Site) -> Vec2 {
  half = @strata.layer(site.x, site.bed).thickness / 2
  vec2(F32(site.x), meters(@roof(site.x, site.bed) - half))
}

pub fn Section.body_at(self, place: Vec2) -> Body {
  x = nearest_column(place.x)
  if place.y < meters(@salt.bedrock[x]) { return :bedrock }
  if place.y < meters(@salt.top(x)) { return :salt }
  for bed in 0..@strata.bed_count() {
    if place.y < meters(@roof(x, bed)) { return :bed(bed) }
  }

  :open
}

// The layer that could hold oil which is nearest to a place, straight above or below it. That goes
// by tenths of a millimeter, so that the middle of the thinnest layer is still nearest to itself.
pub fn Section.porous_site_near(self, place: Vec2) -> Site? {
  x = nearest_column(place.x)
  List
    .filled_by(@strata.bed_count(), bed => Site { x, bed })
    .filter(site => @strata.layer(x, site.bed).holds_oil())
    .min_by(site => {
      from_middle = (@middle_of(site).y - place.y).abs()
      outside = from_middle - meters(@strata.layer(x, site.bed).thickness) / 2
      (outside * F32(10 * meter)).to_int_clamped()
    })
}

// ## Moving

// What presses on the salt in each column.
pub fn Section.loads(self) -> List<Int> {
  claim result == loads_under(@strata)

  averaged(averaged(@strata.stacks.map(stack => stack.load())))
}

pub fn Section.pressures(self) -> List<Int> {
  loads = @loads()
  List.filled_by(columns, x => @salt.pressure(x, loads[x]))
}

// Replaces each value with the mean of those around it. The section's ends act as mirrors.
fn averaged(values: [Int]) -> List<Int> {
  proved require values.size == columns
  claim result == shared(values)

  var sum = 0, means = List<Int>()
  for x in -stiffness..stiffness { sum += values[mirrored(x)] }
  for x in 0..columns {
    invariant sum == range_list(x - stiffness, x + stiffness).sum(near => reflected(values, near))
    invariant means.size == x and every done in 0..x { means[done] == mean_around(values, done) }

    sum += values[mirrored(x + stiffness)]
    means.push(sum / (2 * stiffness + 1))
    sum -= values[mirrored(x - stiffness)]
  }

  means
}

fn mirrored(x: Int) -> Int {
  if x < 0 { -1 - x } else { min(x, 2 * columns - 1 - x) }
}

pub fn Section.step(edit self) {
  claim @salt == (old @salt).after_creeps((old self).loads())

  loads = @loads()
  for _ in 0..creeps_per_step { @salt.creep(loads) }
  @slump()
}

// Returns how much oil escaped from each column.
pub fn Section.seep(edit self) -> List<Size> {
  @strata.seep(List.filled_by(columns, x => @salt.top(x)))
}

pub fn Section.slump(edit self) {
  claim @strata.has_weathered_from(old @strata)

  for x in 1..columns {
    rise = @surface(x) - @surface(x - 1)
    if rise.abs() <= steepest_loose { continue }
    (high, low) = if rise > 0 { (x, x - 1) } else { (x - 1, x) }
    loose = min((rise.abs() - steepest_loose) / 2, @strata.stacks[high].loose())
    @strata.slide(high, low, max(loose, (rise.abs() - steepest_rock) / 2))
  }
}
