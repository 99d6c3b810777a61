// The bowl's physics: what each ring carries, what it can carry, and what a cut takes off.
//
// Clay is counted in layers. One layer of one ring weighs 1 and scores 1.
part proofs/pot

pub const ring_count = 8
pub const longest_run = 3
pub const max_thickness = 23  // The foot of the stoutest pot that the wheel throws.
pub const spot_depths: [Softness; 3] = [2, 3, 4]
pub const deepest_spot = 4

// The weight that one firm layer holds up.
pub const layer_strength = 5

// Ring 0 is the rim. Players count from 1.
pub type Ring = Int where 0 <= it < ring_count
pub type Thickness = Int where 1 <= it <= max_thickness

// How many of a ring's layers are too soft to carry anything.
pub type Softness = Int where 0 <= it <= deepest_spot
pub type Layout = [Softness; ring_count]

// Every pot hides one soft spot of each depth, in different rings below the rim.
pub fn is_valid_layout(layout: Layout) -> Bool {
  has_repeat = any ring in 0..ring_count { layout[ring] > 0 and layout[..ring].has(layout[ring]) }
  layout[0] == 0
    and not has_repeat
    and layout.all(softness => softness == 0 or spot_depths.has(softness))
    and spot_depths.all(depth => layout.has(depth))
}

pub const all_layouts: List<Layout> = list_layouts()

fn list_layouts() -> List<Layout> {
  var layouts: List<Layout> = [[0; ring_count]]
  for depth in spot_depths {
    layouts = layouts.flat_map(layout => with_spot(layout, depth))
  }

  layouts
}

// Returns each way to add one more soft spot.
fn with_spot(layout: Layout, depth: Softness) -> List<Layout> {
  var ways = List<Layout>()
  for ring in 1..ring_count {
    if layout[ring] > 0 { continue }
    var softer = layout
    softer[ring] = depth
    ways.push(softer)
  }

  ways
}

pub data Wall { rings: [Thickness; ring_count] }

// Takes `depth` layers off each ring from `top` to `bottom`, including both.
pub data Cut { top: Ring, bottom: Ring, depth: Thickness } where top <= bottom < top + longest_run

pub fn Cut.clay(self) -> Int { (@bottom - @top + 1) * @depth }

pub spec fn Cut.depth_at(self, ring: Ring) -> Int {
  if @top <= ring <= @bottom { @depth } else { 0 }
}

pub fn Wall.clay(self) -> Int { @rings.sum() }

pub fn Wall.load(self, ring: Ring) -> Int { @rings[..ring].sum() }

pub fn Wall.strength(self, ring: Ring, softness: Softness) -> Int {
  max(@rings[ring] - softness, 0) * layer_strength
}

// The layers that a ring has beyond those that its load needs, if all of them are firm.
pub fn Wall.spare(self, ring: Ring) -> Int {
  @rings[ring] - max(@load(ring).ceil_div(layer_strength), 1)
}

// The rule of collapse, written apart from the code that applies it.
pub spec fn is_overloaded(wall: Wall, layout: Layout, ring: Ring) -> Bool {
  wall.rings[..ring].sum() > 5 * max(wall.rings[ring] - layout[ring], 0)
}

pub spec fn stands(wall: Wall, layout: Layout) -> Bool {
  every ring in 0..ring_count { not is_overloaded(wall, layout, ring) }
}

// Returns the highest ring that carries more than its strength, or none if the pot stands.
pub fn Wall.failing_ring(self, layout: Layout) -> Ring? {
  claim (result is none) == stands(self, layout)
  claim if result is some(ring) {
    is_overloaded(self, layout, ring)
      and every above in 0..ring { not is_overloaded(self, layout, above) }
  }

  var load = 0
  for ring in 0..ring_count {
    if load > @strength(ring, layout[ring]) { return ring }
    load += @rings[ring]
  }

  none
}

// Returns the wall after the cut, or none if the cut would go right through a ring.
pub fn Wall.trimmed(self, cut: Cut) -> Wall? {
  claim (result is none) == any ring in cut.top..=cut.bottom { @rings[ring] <= cut.depth }
  claim if result is some(wall) { wall.clay() + cut.clay() == @clay() }
  claim if result is some(wall) {
    every ring in 0..ring_count { wall.rings[ring] == @rings[ring] - cut.depth_at(ring) }
  }

  var rings = @rings
  for ring in cut.top..cut.bottom + 1 { rings[ring] = try Thickness.of(rings[ring] - cut.depth) }
  Wall { rings }
}

// Whether the cut can be made, and leaves the pot standing.
pub fn Wall.survives(self, cut: Cut, layout: Layout) -> Bool {
  @trimmed(cut) is some(wall) and wall.failing_ring(layout) is none
}

// Returns every cut that the wall would survive.
pub fn Wall.surviving_cuts(self, layout: Layout) -> List<Cut> {
  claim every cut in result { @survives(cut, layout) }

  var cuts = List<Cut>()
  for top in 0..ring_count {
    for bottom in top..min(top + longest_run, ring_count) {
      for depth in 1..max_thickness {
        cut = Cut { top, bottom, depth }
        if not @survives(cut, layout) { break }  // A deeper cut only does worse.
        cuts.push(cut)
      }
    }
  }

  cuts
}
