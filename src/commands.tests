import ./samples { cut_move }

test "moves are read in any case and spacing" {
  expect parse("cut 2-4 1") == :play(cut_move(1, 3, 1))
  expect parse("  C 4-2\t1 ") == :play(cut_move(1, 3, 1))
  expect parse("cut 8 12") == :play(cut_move(7, 7, 12))
  expect parse("Tap 1") == :play(:tap(0))
  expect parse("p") == :play(:pass)
  expect parse("") == :look
}

test "each command is read in full and for short" {
  expect parse(each("tap 8", "t 8")) == :play(:tap(7))
  expect parse(each("pass", "p")) == :play(:pass)
  expect parse(each("look", "l")) == :look
  expect parse("hint") == :hint
  expect parse(each("guess", " GUESS\t")) == :guess
  expect parse(each("help", "?")) == :help
  expect parse(each("quit", "q")) == :quit
  expect parse(each("yes", "y")) == :yes
  expect parse(each("no", "n")) == :no
}

test "each mistake is named" {
  expect parse(each("dance", "pass 2", "g", "guess 3", "çut 1 1")) fails :unknown
  expect parse(each("cut", "cut 2", "cut 2 4 1")) fails :bad_cut
  expect parse(each("tap", "tap 1 2")) fails :bad_tap
  expect parse("cut 1-4 1") fails :run_too_long
}

test "numbers out of range are refused" {
  number = each("0", "-1", "24", "x", "1.5", "99999999999999999999999")
  expect parse("tap {number}") fails :no_such_ring
  expect parse("cut 1-{number} 1") fails :no_such_ring
  expect parse("cut 1 {number}") fails :bad_depth
  expect parse("tap 9") fails :no_such_ring
}

test "a cut that's spelled out reads back" (cut: Cut) {
  expect parse(spell(cut)) == :play(:cut(cut))
}

test "a match's commands are read in any case and spacing" {
  expect parse_for_match(each("score", " SCORE\t")) == :score
  expect parse_for_match(each("next", "  Next ")) == :next
  expect parse_for_match(each("Help", "?", " ? ")) == :help
  expect parse_for_match(each("quit", " Q")) == :quit
  expect parse_for_match(each("", "n", "s", "? 1", "y", "next bowl", "score 1", "pass")) == :other
}
