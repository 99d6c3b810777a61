// What one potter knows, and what follows from it for certain.
part proofs/view

import ./game { Board, Potter }
import ./pot { Cut, Layout, Ring, Softness, Wall, ring_count }

// `found` has the softness of each ring that this potter has tapped.
pub data View { board: Board, found: [Softness?; ring_count] }

// Returns what the potter would know if the soft spots lay like this.
pub fn View.new(board: Board, potter: Potter, layout: Layout) -> View {
  var found: [Softness?; ring_count] = [none; ring_count]
  for ring in 0..ring_count {
    if board.has_tapped(potter, ring) { found[ring] = layout[ring] }
  }

  View { board, found }
}

pub spec fn View.is_of(self, potter: Potter) -> Bool {
  every ring in 0..ring_count {
    (@found[ring] is not none) == @board.has_tapped(potter, ring)
  }
}

// An untapped ring may hide any spot that hasn't been found, and that wouldn't have broken it.
pub fn View.worst_softness(self, ring: Ring) -> Softness {
  if @found[ring] is some(softness) { return softness }
  limit = @board.limits[ring]
  pot.spot_depths.last_where(depth => depth <= limit and not @found.has(some(depth))) else 0
}

// The layers that a careful potter leaves in a ring for want of a tap. It's a quick measure for
// choosing where to tap, and counts layers that are sure to be soft too.
pub fn View.doubt(self, ring: Ring) -> Softness {
  if @found[ring] is none { @worst_softness(ring) } else { 0 }
}

// Every ring at its worst. No one pot is this soft, but a cut that survives it survives them all.
pub fn View.worst_case(self) -> Layout {
  claim every ring in 0..ring_count { result[ring] == @worst_softness(ring) }

  var worst: Layout = [0; ring_count]
  for ring in 0..ring_count { worst[ring] = @worst_softness(ring) }
  worst
}

pub fn View.is_safe(self, cut: Cut) -> Bool { @board.wall.survives(cut, @worst_case()) }

// The deepest safe cut in this ring alone, or 0 if there's none.
pub fn View.safe_depth(self, ring: Ring) -> Int { @board.wall.spare(ring) - @worst_softness(ring) }

// Whether the soft spots could lie like this, for all that the potter knows.
pub spec fn View.is_possible(self, layout: Layout) -> Bool {
  pot.is_valid_layout(layout) and every ring in 0..ring_count {
    layout[ring] <= @board.limits[ring] and (@found[ring] is none or @found[ring] == layout[ring])
  }
}

// This is true of a potter's real view, but needn't be of one that's only imagined.
pub spec fn View.is_consistent(self) -> Bool {
  any layout: Layout { @is_possible(layout) }
}

pub fn View.allows(self, layout: Layout) -> Bool {
  claim if pot.is_valid_layout(layout) { result == @is_possible(layout) }

  for ring in 0..ring_count {
    if layout[ring] > @board.limits[ring] { return false }
    if @found[ring] is some(softness) and softness != layout[ring] { return false }
  }

  true
}

fn View.possible_layouts(self) -> List<Layout> {
  claim every layout: Layout { result.has(layout) == @is_possible(layout) } by {
    pot.all_layouts_are_listed(layout)
  }

  pot.all_layouts.filter(layout => @allows(layout))
}

// The layers that are sure to be soft. An untapped ring has some if a spot fits nowhere else.
pub fn View.least_softness(self, ring: Ring) -> Softness {
  proved require @is_consistent()
  claim every layout: Layout {
    if @is_possible(layout) { result <= layout[ring] }
  }

  claim any layout: Layout { @is_possible(layout) and layout[ring] == result }

  possible = @possible_layouts()
  firmest = possible.min_by(layout => layout[ring]) else panic("the real layout is always possible")
  firmest[ring]
}

// What this potter can tell of their rival's view. It leaves out each of the rival's taps whose
// answer they don't know, so nothing that's worked out from it can give that answer away.
pub fn View.known_part_of(self, rival: Potter) -> View {
  proved require @is_consistent()

  var found: [Softness?; ring_count] = [none; ring_count]
  for ring in 0..ring_count {
    if @board.has_tapped(rival, ring) and @least_softness(ring) == @worst_softness(ring) {
      found[ring] = @worst_softness(ring)
    }
  }

  View { board: @board, found }
}

// Whether any cut in `wall` has a chance. If one has, so has a single layer off its top ring.
// `wall` is the board's, or what a safe cut would leave of it.
pub fn View.may_spare_a_layer(self, wall: Wall) -> Bool {
  proved require @is_consistent()
  claim result == any layout: Layout { @is_possible(layout) and not pot.is_bare(wall, layout) }

  any ring in 0..ring_count { wall.spare(ring) > @least_softness(ring) }
}

// Whether the cut could overload this ring, whatever it does to the others.
pub fn View.could_break(self, cut: Cut, ring: Ring) -> Bool {
  @board.wall.trimmed(cut) is some(wall)
    and wall.load(ring) > wall.strength(ring, @worst_softness(ring))
}

// Of the `possible` ways that the soft spots could lie, `fatal` make the cut collapse the pot.
pub data Risk { fatal: Size, possible: Size }

pub fn View.risk(self, cut: Cut) -> Risk {
  claim result.possible == pot.all_layouts.count(layout => @is_possible(layout))
  claim if @board.wall.trimmed(cut) is some(wall) {
    result.fatal
      == pot.all_layouts.count(layout => @is_possible(layout) and not pot.stands(wall, layout))
  }

  prove every layout in pot.all_layouts { pot.is_valid_layout(layout) } by {
    pot.all_layouts_are_listed(layout)
  }

  possible = @possible_layouts()
  fatal = possible.count(layout => not @board.wall.survives(cut, layout))
  Risk { fatal, possible: possible.size }
}
