part of view

pub proof fn worst_is_no_firmer(view: View, layout: Layout, ring: Ring) {
  require view.is_possible(layout)
  claim layout[ring] <= view.worst_softness(ring)
}

// Returns a possible layout in which the ring is at its worst, which shows that the game never
// fears too much. It moves the feared spot into the ring.
pub spec fn View.at_its_worst(self, real: Layout, ring: Ring) -> Layout {
  require @is_possible(real), @board.limits[0] == 0
  claim @is_possible(result) and result[ring] == @worst_softness(ring)

  proof worst_is_no_firmer(self, real, ring)

  worst = @worst_softness(ring)
  if real[ring] < worst and real.find(worst) is some(other) {
    swapped(real, ring, other)
  } else {
    real
  }
}

fn swapped(layout: Layout, a: Ring, b: Ring) -> Layout {
  var moved = layout
  moved.swap(a, b)
  moved
}

pub proof fn View.safe_cut_stands(self, cut: Cut, layout: Layout) {
  require @is_safe(cut), @is_possible(layout)
  claim @board.wall.trimmed(cut) is some(wall) and pot.stands(wall, layout)

  prove every ring in 0..ring_count { layout[ring] <= @worst_softness(ring) } by {
    worst_is_no_firmer(self, layout, ring)
  }
}
