part of computer

// A safe cut that leaves its potter ahead, and after which, as they can tell, no cut would stand.
spec fn is_winning_last_cut(view: View, cut: Cut) -> Bool {
  view.is_safe(cut)
    and view.board.score(view.board.turn) + cut.clay() > view.board.score(view.board.turn.rival())
    and view.board.wall.trimmed(cut) is some(wall)
    and every layout: Layout {
      every next: Cut {
        not (view.is_possible(layout) and wall.survives(next, layout))
      }
    }
}

proof fn last_cuts_leave_it_bare(view: View, cut: Cut) {
  claim if view.is_safe(cut) and view.board.wall.trimmed(cut) is some(wall) {
    every layout: Layout {
      if view.is_possible(layout) {
        pot.is_bare(wall, layout) == every next: Cut { not wall.survives(next, layout) }
      }
    }
  }

  if view.is_safe(cut) and view.board.wall.trimmed(cut) is some(wall) {
    prove every layout: Layout {
      if view.is_possible(layout) {
        pot.is_bare(wall, layout) == every next: Cut { not wall.survives(next, layout) }
      }
    } by {
      if view.is_possible(layout) {
        view.safe_cut_stands(cut, layout)
        pot.only_a_bare_wall_survives_no_cut(wall, layout)
      }
    }
  }
}

proof fn a_last_cut_is_the_biggest(view: View, cut: Cut) {
  require view.board.is_in_play(), view.is_consistent(), is_winning_last_cut(view, cut)
  claim habits.biggest_safe_cut(view) is some(biggest)
    and view.board.wall.trimmed(biggest) == view.board.wall.trimmed(cut)

  prove pot.stands(view.board.wall, view.worst_case())

  last_cuts_leave_it_bare(view, cut)
  if habits.biggest_safe_cut(view) is some(biggest)
      and view.board.wall.trimmed(biggest) is some(other)
      and view.board.wall.trimmed(cut) is some(bare) {
    prove every layout: Layout {
      if view.is_possible(layout) { other == bare }
    } by {
      if view.is_possible(layout) {
        view.safe_cut_stands(biggest, layout)
        pot.a_bare_wall_is_the_lightest(bare, other, layout)
      }
    }
  }
}
