// Guesses where the soft spots are from how a rival cuts.
//
// For each way that the spots could lie, it works out what the rival's taps would have told them,
// and asks how natural their move would then have been. This is Bayes' rule, and it can be bluffed.
import ./game { Board, Move }
import ./habits
import ./pot { Layout, Ring }
import ./view { View }

// How likely a gamble is, beside a safe cut of the same size.
const gamble_likelihood = 0.15

// Passing up this much safe clay makes a move a quarter as likely.
const telling_clay = 4.0

pub type Hunches { weights: List<F64> }
  // There's a weight for each of `pot.all_layouts`.
  claim @weights.size == pot.all_layouts.size

pub data WeightedLayout { layout: Layout, chance: F64 }

pub fn Hunches.new() -> Hunches { Hunches { weights: List.filled(pot.all_layouts.size, 1.0) } }

// This is 1 for the biggest safe cut. It's never 0, so no play is odd enough to rule out the truth.
fn likelihood(view: View, move: Move) -> F64 {
  taken = if move is :cut(cut) { cut.clay() } else { 0 }
  passed_up = max((habits.biggest_safe_cut(view)?.clay() else 0) - taken, 0)
  for_its_size = (telling_clay / (telling_clay + F64(passed_up))).powi(2)
  is_gamble = move is :cut(cut) and not view.is_safe(cut)
  if is_gamble { for_its_size * gamble_likelihood } else { for_its_size }
}

// Takes note of a move that the rival chose on this board.
pub fn Hunches.watch(edit self, board: Board, move: Move) {
  for at, layout in pot.all_layouts {
    @weights[at] *= likelihood(View(board, board.turn, layout), move)
  }
}

// Returns the layouts that the view allows, with chances that add up to 1.
pub fn Hunches.weighted_layouts(self, view: View) -> List<WeightedLayout> {
  claim every weighted in result { view.is_possible(weighted.layout) }

  prove every layout in pot.all_layouts { pot.is_valid_layout(layout) } by {
    pot.all_layouts_are_listed(layout)
  }

  var layouts = List<WeightedLayout>(), total = 0.0
  for at, layout in pot.all_layouts {
    if not view.allows(layout) { continue }
    layouts.push(WeightedLayout { layout, chance: @weights[at] })
    total += @weights[at]
  }

  for edit weighted in layouts { weighted.chance /= total }
  layouts
}

// How likely the ring is to be soft. The `guess` command and the last profile show this figure.
pub fn Hunches.guess(self, view: View, ring: Ring) -> F64 {
  layouts = @weighted_layouts(view)
  layouts.sum(weighted => if weighted.layout[ring] > 0 { weighted.chance } else { 0.0 })
}
