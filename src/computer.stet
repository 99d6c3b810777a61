// The computer's choice of move. It's given a View, and never the real Game.
//
// The apprentice plays by habit. The journeyman and the master take a pass or a last cut that's
// sure to win. Failing that they search: they rehearse moves on layouts that the pot could have,
// with both potters playing carefully from then on, and pick the one that they expect to regret
// least.
part proofs/computer

import ./game { Board, Game, Move, Potter }
import ./habits
import ./hunches { Hunches, WeightedLayout }
import ./pot { Cut, Layout, ring_count }
import ./view { View }

// A real game drifts from its rehearsal, by about this much clay for each move. Without this, a
// small loss that's far off would look certain, and the computer would stake the pot as soon as it
// fell behind.
const drift_per_move = 0.5

// A journeyman rehearses on just this many layouts, the likeliest. More would make it stronger.
const journeymans_layout_count = 3

pub type Skill = apprentice | journeyman | master

// `view` belongs to the potter whose turn it is.
pub fn choose(view: View, hunches: Hunches, skill: Skill) -> Move uses nothing {
  proved require view.board.is_in_play(), view.is_of(view.board.turn), view.is_consistent()
  claim terminates
  claim view.board.refusal(result) is none

  // An apprentice's move doesn't depend on its hunches, so no bluff can change it.
  claim if skill is :apprentice { result == habits.careful_move(view) }

  // Only a master gambles, and only while it has scored less than its rival.
  claim if result is :cut(cut) and not view.is_safe(cut) {
    skill is :master
      and view.board.score(view.board.turn) < view.board.score(view.board.turn.rival())
  }

  // Only an apprentice misses a winning last cut, unless a pass wins at once.
  claim if view.board.wins_by_passing() { result is :pass }
  claim every cut: Cut {
    if skill is not :apprentice
        and not view.board.wins_by_passing()
        and is_winning_last_cut(view, cut) {
      result is :cut(chosen) and is_winning_last_cut(view, chosen)
    }
  }

  match skill {
    :apprentice => habits.careful_move(view)
    :journeyman => sure_win(view) else journeymans_search(view, hunches)
    :master => sure_win(view) else masters_search(view, hunches)
  }
}

// Returns a move that wins without any rehearsal.
fn sure_win(view: View) -> Move? {
  proved require view.board.is_in_play(), view.is_consistent()

  if view.board.wins_by_passing() { return :pass }
  :cut(try winning_last_cut(view))
}

// Returns a safe cut that leaves the computer ahead, with nothing more to cut. Rehearsals can miss
// it, since the careful rival that they imagine would tap before taking a last layer.
fn winning_last_cut(view: View) -> Cut? {
  proved require view.board.is_in_play(), view.is_consistent()
  claim if result is some(cut) { is_winning_last_cut(view, cut) }

  claim every cut: Cut {
    if is_winning_last_cut(view, cut) { result is not none }
  } by {
    if is_winning_last_cut(view, cut) { a_last_cut_is_the_biggest(view, cut) }
    last_cuts_leave_it_bare(view, cut)
  }

  biggest = try habits.biggest_safe_cut(view)  // Any smaller cut leaves a layer to spare.
  wall = try view.board.wall.trimmed(biggest)
  is_ahead = view.board.lead(view.board.turn) + biggest.clay() > 0
  if is_ahead and not view.may_spare_a_layer(wall) { biggest } else { none }
}

fn journeymans_search(view: View, hunches: Hunches) -> Move {
  proved require view.board.is_in_play(), view.is_of(view.board.turn)

  var layouts = likeliest_first(view, hunches)
  layouts.truncate(journeymans_layout_count)
  least_regretted(view, layouts, may_gamble: false)
}

fn masters_search(view: View, hunches: Hunches) -> Move {
  proved require view.board.is_in_play(), view.is_of(view.board.turn)

  is_behind = view.board.lead(view.board.turn) < 0
  least_regretted(view, likeliest_first(view, hunches), may_gamble: is_behind)
}

fn likeliest_first(view: View, hunches: Hunches) -> List<WeightedLayout> {
  hunches.weighted_layouts(view).sorted_by(weighted => -weighted.chance)
}

// Rehearses the moves on these layouts, and returns the one with the least expected regret.
fn least_regretted(view: View, layouts: [WeightedLayout], may_gamble: Bool) -> Move {
  proved require view.board.is_in_play(), view.is_of(view.board.turn)
  proved require every weighted in layouts { view.board.could_hide(weighted.layout) }
  claim view.board.refusal(result) is none
  claim if result is :cut(cut) and not view.is_safe(cut) { may_gamble }

  var best: Move = :pass, least_regret = F64.infinity()
  for move in candidates(view) {
    if not may_gamble and move is :cut(cut) and not view.is_safe(cut) { continue }
    if expected_regret(view.board, move, layouts, least_regret) is some(expected) {
      best = move
      least_regret = expected
    }
  }

  best
}

// The careful move comes first, so that it wins ties and sets a high bar for the others.
fn candidates(view: View) -> List<Move> {
  proved require not view.board.is_over(), view.is_of(view.board.turn)
  claim every move in result { view.board.refusal(move) is none }

  var moves: List<Move> = [habits.careful_move(view)]
  for cut in view.board.wall.surviving_cuts([0; ring_count]) { moves.push_unique(:cut(cut)) }
  for ring in 0..ring_count {
    if view.doubt(ring) > 0 { moves.push_unique(:tap(ring)) }
  }

  moves.push_unique(:pass)
  moves
}

// Returns none as soon as the move is sure to be no better than `to_beat`.
fn expected_regret(board: Board, move: Move, layouts: [WeightedLayout], to_beat: F64) -> F64? {
  proved require board.is_in_play(), board.refusal(move) is none
  proved require every weighted in layouts { board.could_hide(weighted.layout) }

  var total = 0.0
  for weighted in layouts {
    total += weighted.chance * rehearse(board, weighted.layout, move)
    if total >= to_beat { return none }
  }

  total
}

// Plays an imagined game to its end, and returns the regret of the potter who moves first.
fn rehearse(board: Board, layout: Layout, first_move: Move) -> F64 {
  proved require board.is_in_play(), board.could_hide(layout), board.refusal(first_move) is none

  var game = Game.suppose(board, layout), move = first_move, drift = 0.0
  loop {
    invariant game.board.refusal(move) is none
    decreases game.board.most_moves_left()

    game.play(move) catch _ { panic("a rehearsed move is always allowed") }
    drift += drift_per_move
    if game.board.is_over() { return regret(game.board, board.turn, drift) }
    move = habits.careful_move(game.view(game.board.turn))
  }
}

// This is a rough chance of losing. A lead counts for little unless it's large beside the drift.
fn regret(ending: Board, potter: Potter, drift: F64) -> F64 {
  if ending.phase is :collapsed(_, culprit) {
    return if culprit == potter { 1.0 } else { 0.0 }
  }

  lead = F64(ending.lead(potter))
  0.5 - 0.5 * lead / (lead * lead + drift * drift).sqrt()
}
