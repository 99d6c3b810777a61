// What one potter knows, and what follows from it for certain.
import ./game { Board, Potter }
import ./pot { Cut, Layout, Ring, Softness, ring_count }

// `found` has the softness of each ring that this potter has tapped.
pub data View { board: Board, found: [Softness?; ring_count] }

// Returns what the potter would know if the soft spots lay like this.
pub fn View.new(board: Board, potter: Potter, layout: Layout) -> View {
  var found: [Softness?; ring_count] = [none; ring_count]
  for ring in 0..ring_count {
    if board.has_tapped(potter, ring) { found[ring] = layout[ring] }
  }

  View { board, found }
}

// An untapped ring may hide any spot that hasn't been found, and that wouldn't have broken it.
pub fn View.worst_softness(self, ring: Ring) -> Softness {
  if @found[ring] is some(softness) { return softness }
  limit = @board.limits[ring]
  pot.spot_depths.last_where(depth => depth <= limit and not @found.has(some(depth))) else 0
}

pub proof fn worst_is_no_firmer(view: View, layout: Layout, ring: Ring) {
  require pot.is_valid_layout(layout), layout[ring] <= view.board.limits[ring]
  require every other in 0..ring_count {
    view.found[other] is none or view.found[other] == layout[other]
  }

  claim layout[ring] <= view.worst_softness(ring)
}

// The layers that a careful potter leaves in a ring for want of a tap. It's a quick measure for
// choosing where to tap, and counts layers that are sure to be soft too.
pub fn View.doubt(self, ring: Ring) -> Softness {
  if @found[ring] is none { @worst_softness(ring) } else { 0 }
}

// Every ring at its worst. No one pot is this soft, but a cut that survives it survives them all.
pub fn View.worst_case(self) -> Layout {
  claim every ring in 0..ring_count { result[ring] == @worst_softness(ring) }

  var worst: Layout = [0; ring_count]
  for ring in 0..ring_count { worst[ring] = @worst_softness(ring) }
  worst
}

pub fn View.is_safe(self, cut: Cut) -> Bool { @board.wall.survives(cut, @worst_case()) }

// The deepest safe cut in this ring alone, or 0 if there's none.
pub fn View.safe_depth(self, ring: Ring) -> Int { @board.wall.spare(ring) - @worst_softness(ring) }

// Whether the soft spots could lie like this, for all that the potter knows.
pub fn View.allows(self, layout: Layout) -> Bool {
  for ring in 0..ring_count {
    if layout[ring] > @board.limits[ring] { return false }
    if @found[ring] is some(softness) and softness != layout[ring] { return false }
  }

  true
}

fn View.possible_layouts(self) -> List<Layout> { pot.all_layouts.filter(layout => @allows(layout)) }

// The layers that are sure to be soft. An untapped ring has some if a spot fits nowhere else.
pub fn View.least_softness(self, ring: Ring) -> Softness {
  var least = @worst_softness(ring)
  for layout in @possible_layouts() { least = min(least, layout[ring]) }
  least
}

// Of the `possible` ways that the soft spots could lie, `fatal` make the cut collapse the pot.
pub data Risk { fatal: Size, possible: Size }

pub fn View.risk(self, cut: Cut) -> Risk {
  possible = @possible_layouts()
  fatal = possible.count(layout => not @board.wall.survives(cut, layout))
  Risk { fatal, possible: possible.size }
}
