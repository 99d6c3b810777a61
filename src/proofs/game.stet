part of game

// Moving the soft spots among the rings that a potter hasn't tapped changes nothing that they see.
pub proof fn untapped_spots_are_hidden(a: Game, b: Game, potter: Potter) {
  require a.board == b.board
  require every ring in 0..ring_count {
    if a.board.has_tapped(potter, ring) { a.layout[ring] == b.layout[ring] }
  }

  claim a.view(potter) == b.view(potter)
}

// While the pot stands, a move puts nothing about the soft spots on the board.
//
// Nothing calls this: it exists for its claim. It can't be a lemma, since a lemma can't edit a
// game.
pub fn moves_keep_the_secret(edit a: Game, edit b: Game, move: Move) -> Bool {
  require a.board == b.board
  claim if succeeds { result }

  a.play(move)
  b.play(move)
  a.board == b.board or a.board.phase is :collapsed(_, _) or b.board.phase is :collapsed(_, _)
}

pub proof fn safe_cuts_stand(game: Game, potter: Potter, cut: Cut) {
  claim if game.view(potter).is_safe(cut) {
    game.board.wall.trimmed(cut) is some(wall) and stands(wall, game.layout)
  }

  prove every ring in 0..ring_count {
    game.layout[ring] <= game.view(potter).worst_softness(ring)
  } by {
    view.worst_is_no_firmer(game.view(potter), game.layout, ring)
  }
}

pub proof fn truth_is_possible(game: Game, potter: Potter) {
  claim game.view(potter).is_possible(game.layout)
}

pub proof fn worst_case_stands(game: Game, potter: Potter) {
  require not game.board.is_over()
  claim stands(game.board.wall, game.view(potter).worst_case())
}

// The `safe` column has the deepest cut that the game would make without asking.
pub proof fn safe_depth_is_exact(game: Game, potter: Potter, cut: Cut) {
  require not game.board.is_over(), cut.top == cut.bottom
  claim game.view(potter).is_safe(cut) == (cut.depth <= game.view(potter).safe_depth(cut.top))

  spec worst = game.view(potter).worst_case()
  pot.spare_layers_can_go(game.board.wall, worst, cut)
}

// A ring's worst softness is the greatest that it has in any possible layout.
pub proof fn worst_softness_is_exact(game: Game, potter: Potter, ring: Ring) {
  spec seen = game.view(potter)
  claim every layout: Layout {
    if seen.is_possible(layout) { layout[ring] <= seen.worst_softness(ring) }
  } by {
    if seen.is_possible(layout) { view.worst_is_no_firmer(seen, layout, ring) }
  }

  claim any layout: Layout {
    seen.is_possible(layout) and layout[ring] == seen.worst_softness(ring)
  }

  prove seen.is_possible(seen.at_its_worst(game.layout, ring))
}

// `guess` counts a rival's tap, with its true answer, just when the potter is already sure of that
// answer. So if they're sure of them all, it works from the rival's own view.
pub proof fn known_taps_are_exact(game: Game, potter: Potter, ring: Ring) {
  spec seen = game.view(potter)
  spec known = seen.known_part_of(potter.rival())
  spec is_sure = every layout: Layout {
    if seen.is_possible(layout) { layout[ring] == game.layout[ring] }
  }

  claim known.board == game.board
  claim known.found[ring] == if is_sure { game.view(potter.rival()).found[ring] } else { none }

  truth_is_possible(game, potter)
  worst_softness_is_exact(game, potter, ring)
}

// There are no false alarms.
pub proof fn unsafe_cuts_could_collapse(game: Game, potter: Potter, cut: Cut, trimmed: Wall) {
  spec seen = game.view(potter)

  require game.board.wall.trimmed(cut) == trimmed, not seen.is_safe(cut)

  claim any layout: Layout { seen.is_possible(layout) and not stands(trimmed, layout) }

  if trimmed.failing_ring(seen.worst_case()) is some(ring) {
    prove pot.is_overloaded(trimmed, seen.at_its_worst(game.layout, ring), ring)
  }
}

// A cut is said to put a ring at risk just when it overloads that ring in some possible layout.
pub proof fn could_break_is_exact(game: Game, potter: Potter, cut: Cut, trimmed: Wall, ring: Ring) {
  spec seen = game.view(potter)

  require game.board.wall.trimmed(cut) == trimmed

  claim seen.could_break(cut, ring) == any layout: Layout {
    seen.is_possible(layout) and pot.is_overloaded(trimmed, layout, ring)
  }

  worst_softness_is_exact(game, potter, ring)
}
