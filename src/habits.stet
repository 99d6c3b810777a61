// How a careful potter plays without looking ahead.
import ./game { Move }
import ./pot { Cut, Ring, Thickness, ring_count }
import ./view { View }

// A safe cut that's smaller than this can wait until there's nothing left to tap.
const worthwhile_clay = 2

pub fn biggest_safe_cut(view: View) -> Cut? {
  claim if result is some(cut) { view.is_safe(cut) }

  // The condition holds all through a game, as `worst_case_stands` shows.
  spec is_standing = pot.stands(view.board.wall, view.worst_case())
  claim every cut: Cut {
    if is_standing and view.is_safe(cut) {
      result is some(biggest) and cut.clay() <= biggest.clay()
    }
  }

  worst = view.worst_case()
  var best: Cut? = none, best_clay = 0
  for top in reverse 0..ring_count {  // On a tie, a lower cut frees less clay for the rival.
    for bottom in top..min(top + pot.longest_run, ring_count) {
      // No safe cut beats the best, in any run of rings that has been tried.
      invariant every other: Cut {
        if is_standing
            and (other.top > top or (other.top == top and other.bottom < bottom))
            and view.board.wall.survives(other, worst) {
          other.clay() <= best_clay
        }
      }

      spec earlier = best_clay
      while Thickness.of(best_clay / (bottom - top + 1) + 1) is some(depth) {
        invariant best_clay == (best?.clay() else 0) and best_clay >= earlier

        cut = Cut { top, bottom, depth }
        if not view.board.wall.survives(cut, worst) { break }
        best = cut
        best_clay = cut.clay()
      }

      // If a deeper cut in this run were safe, the one that ended the search would be too.
      prove every other: Cut {
        if is_standing
            and other.top == top
            and other.bottom == bottom
            and view.board.wall.survives(other, worst) {
          other.clay() <= best_clay
        }
      } by {
        pot.shallower_cuts_survive(
          view.board.wall,
          worst,
          other,
          min(best_clay / (bottom - top + 1) + 1, other.depth),
        )
      }
    }
  }

  best
}

// Returns the ring where doubt holds back the most clay.
fn most_doubtful_ring(view: View) -> Ring? {
  var best: Ring? = none, most_doubt = 0
  for ring in 0..ring_count {
    doubt = view.doubt(ring)
    if doubt > most_doubt {
      best = ring
      most_doubt = doubt
    }
  }

  best
}

// `view` belongs to the potter whose turn it is.
pub fn careful_move(view: View) -> Move {
  claim if not view.board.is_over() and view.is_of(view.board.turn) {
    view.board.refusal(result) is none
  }

  claim if result is :cut(cut) { view.is_safe(cut) }

  if view.board.wins_by_passing() { return :pass }

  safe_cut = biggest_safe_cut(view)
  if safe_cut is some(cut) and cut.clay() >= worthwhile_clay { return :cut(cut) }
  if most_doubtful_ring(view) is some(ring) { return :tap(ring) }
  if safe_cut is some(cut) { :cut(cut) } else { :pass }
}
