// Throws a new pot for each game.
import random
import ./game { Game, Potter }
import ./pot { Wall, ring_count }

// The layers that a new ring has beyond what it would need with the deepest soft spot.
const max_bulge = 2
type Bulge = Int where 0 <= it <= max_bulge

pub fn new_game(edit rng: random.Rng, first: Potter) -> Game {
  var bulges: [Bulge; ring_count] = [0; ring_count]
  for edit bulge in bulges { bulge = rng.between(0, max_bulge) }
  layout = pot.all_layouts[rng.below(pot.all_layouts.size)]
  proof pot.all_layouts_are_listed(layout)
  Game(thrown_wall(bulges), layout, first)
}

// The same number always gives the same pot.
pub fn numbered_game(number: u64, first: Potter) -> Game {
  var rng = random.new(number)
  new_game(edit rng, first)
}

fn thrown_wall(bulges: [Bulge; ring_count]) -> Wall {
  // The pot stands wherever its soft spots are, so its shape gives none of them away.
  claim every layout: pot.Layout { pot.stands(result, layout) }

  spec stoutest = [7, 8, 9, 11, 13, 16, 19, 23]  // So no ring is thicker than `max_thickness`.
  var wall = Wall { rings: [1; ring_count] }
  for ring in 0..ring_count {
    invariant every above in 0..ring { wall.spare(above) >= pot.deepest_spot }
    invariant every other in 0..ring_count { wall.rings[other] <= stoutest[other] }

    wall.rings[ring] += pot.deepest_spot + bulges[ring] - wall.spare(ring)
  }

  wall
}
