part of pot

// The odds and the drawing are worked out from this list, so it has to have every layout.
pub proof fn all_layouts_are_listed(layout: Layout) {
  claim all_layouts.has(layout) == is_valid_layout(layout)

  prove all_layouts.all(is_valid_layout)

  if is_valid_layout(layout)
      and layout.find(2) is some(two)
      and layout.find(3) is some(three)
      and layout.find(4) is some(four) {
    prove layout == placed(two, three, four)
    placed_is_listed(two, three, four)
  }
}

proof fn placed_is_listed(two: Ring, three: Ring, four: Ring) {
  require two > 0, three > 0, four > 0, two != three, two != four, three != four
  claim all_layouts.has(placed(two, three, four))

  // Each spot's place is counted among the rings that the shallower ones left free.
  spec at = 30 * (two - 1)
    + 5 * (three - 1 - Int(two < three))
    + (four - 1 - Int(two < four) - Int(three < four))
  prove all_layouts[at] == placed(two, three, four)
}

fn placed(two: Ring, three: Ring, four: Ring) -> Layout {
  var layout: Layout = [0; ring_count]
  layout[two] = 2
  layout[three] = 3
  layout[four] = 4
  layout
}

// A ring that's cut alone can lose just those spare layers that aren't soft.
pub proof fn spare_layers_can_go(wall: Wall, layout: Layout, cut: Cut) {
  require cut.top == cut.bottom, every ring in 0..ring_count { layout[ring] <= wall.spare(ring) }
  require layout[0] == 0
  claim wall.survives(cut, layout) == (cut.depth <= wall.spare(cut.top) - layout[cut.top])

  if wall.trimmed(cut) is some(after) {
    prove after.load(cut.top) == wall.load(cut.top)
    prove every ring in 0..ring_count {
      is_overloaded(after, layout, ring)
        == (ring == cut.top and cut.depth > wall.spare(ring) - layout[ring])
    }
  }
}

pub proof fn shallower_cuts_survive(wall: Wall, layout: Layout, cut: Cut, depth: Thickness) {
  require stands(wall, layout), wall.survives(cut, layout), depth <= cut.depth
  claim wall.survives(Cut { ..cut, depth }, layout)

  if wall.trimmed(cut) is some(deep) and wall.trimmed(Cut { ..cut, depth }) is some(shallow) {
    prove every ring in 0..ring_count { not is_overloaded(shallow, layout, ring) } by {
      prove not is_overloaded(deep, layout, ring) and not is_overloaded(wall, layout, ring)
      cases ring
    }
  }
}

// Whether each ring is down to the layers that it needs.
pub spec fn is_bare(wall: Wall, layout: Layout) -> Bool {
  every ring in 0..ring_count { wall.spare(ring) <= layout[ring] }
}

pub proof fn only_a_bare_wall_survives_no_cut(wall: Wall, layout: Layout) {
  require stands(wall, layout), layout[0] == 0
  claim if is_bare(wall, layout) {
    every cut: Cut { not wall.survives(cut, layout) }
  }

  claim if not is_bare(wall, layout) {
    any cut: Cut { wall.survives(cut, layout) }
  }

  prove every ring in 0..ring_count {
    if wall.spare(ring) > layout[ring] {
      wall.survives(Cut { top: ring, bottom: ring, depth: 1 }, layout)
    }
  } by {
    spare_layers_can_go(wall, layout, Cut { top: ring, bottom: ring, depth: 1 })
  }

  prove every cut: Cut {
    if is_bare(wall, layout) { not wall.survives(cut, layout) }
  } by {
    if is_bare(wall, layout) and wall.trimmed(cut) is some(after) {
      prove after.load(cut.top) == wall.load(cut.top)
      prove is_overloaded(after, layout, cut.top)
    }
  }
}

pub proof fn a_bare_wall_is_the_lightest(bare: Wall, other: Wall, layout: Layout) {
  require is_bare(bare, layout), stands(other, layout), layout[0] == 0
  claim other == bare or other.clay() > bare.clay()

  no_ring_is_thinner(bare, other, layout, ring_count - 1)
}

// From the rim down, each ring carries at least the bare wall's load, so it needs as many layers.
proof fn no_ring_is_thinner(bare: Wall, other: Wall, layout: Layout, last: Ring) {
  require is_bare(bare, layout), stands(other, layout), layout[0] == 0
  claim every ring in 0..=last { bare.rings[ring] <= other.rings[ring] }

  if last > 0 { no_ring_is_thinner(bare, other, layout, last - 1) }
}
