// Decides what a hint, a warning and the reply to `guess` tell the person.
//
// Each is worked out from the person's view. The computer's would give away what its taps found.
import ./computer { Skill }
import ./habits
import ./hunches { Hunches }
import ./pot { Cut, Ring, ring_count }
import ./view { Risk, View }

pub type Hint = biggest_safe(Cut) | only_risky_cuts | nothing_to_spare

pub fn hint(view: View) -> Hint {
  proved require view.is_consistent()

  if habits.biggest_safe_cut(view) is some(cut) { return :biggest_safe(cut) }
  if view.may_spare_a_layer(view.board.wall) { :only_risky_cuts } else { :nothing_to_spare }
}

pub data Warning { risk: Risk, has_caution: Bool }

// The odds ignore how the computer has played, so they may be too hopeful in a ring that it has
// tapped. The caution goes by where it tapped, and never by what it heard.
pub fn warning(view: View, cut: Cut) -> Warning {
  claim result.risk == view.risk(cut)

  risk = view.risk(cut)
  could_break_tapped = any ring in 0..ring_count {
    view.board.has_tapped(:computer, ring) and view.could_break(cut, ring)
  }

  Warning { risk, has_caution: could_break_tapped and risk.fatal < risk.possible }
}

pub data Guesses {
  by_ring: List<F64>,
  left_out: List<Ring>,  // The computer has tapped these, but the figures count them as untapped.
  is_bluff_wasted: Bool,
}

// A tap of the computer's counts only if the person can already tell what it found.
pub fn guesses(view: View, hunches: Hunches, skill: Skill) -> Guesses {
  proved require view.is_consistent()
  claim before Hunches.guess(asked, seen, _) {
    identical(asked, hunches) and seen == view.known_part_of(:computer)
  }

  known = view.known_part_of(:computer)
  var by_ring = List<F64>(), left_out = List<Ring>()
  for ring in 0..ring_count {
    by_ring.push(hunches.guess(known, ring))
    if view.board.has_tapped(:computer, ring) and known.found[ring] is none { left_out.push(ring) }
  }

  Guesses { by_ring, left_out, is_bluff_wasted: skill is :apprentice }
}
