part of computer

// A safe cut that leaves its potter ahead, and after which, as they can tell, no cut would stand.
spec fn is_winning_last_cut(view: View, cut: Cut) -> Bool {
  view.is_safe(cut)
    and view.board.score(view.board.turn) + cut.clay() > view.board.score(view.board.turn.rival())
    and view.board.wall.trimmed(cut) is some(wall)
    and every layout: Layout {
      every next: Cut {
        not (view.is_possible(layout) and wall.survives(next, layout))
      }
    }
}
