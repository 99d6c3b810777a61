// Reads what the player types. Rings are numbered from 1 there.
import ./game { Move }
import ./pot { Cut, Ring, Thickness }

// Only a match knows `score` and `next`.
pub type Command = play(Move) | look | hint | guess | help | quit | yes | no | score | next

pub table Mistake | message: Str {
  unknown         | "Try cut 2-4 1, tap 5, pass, hint, look, help or quit."
  bad_cut         | "Say which rings and how deep, as in cut 2-4 1 or cut 6 2."
  bad_tap         | "Say which ring, as in tap 5."
  no_such_ring    | "The rings run from 1 at the rim to 8 at the foot."
  run_too_long    | "Your tool spans 3 rings at most."
  bad_depth       | "A cut takes at least 1 layer from each ring, and has to leave at least 1."
}

pub fn parse(line: Str) -> Command {
  lowered = line.lower_ascii()
  match lowered.words().list() {
    ["cut" | "c", run, depth] => :play(:cut(parse_cut(run, depth)))
    ["cut" | "c", ..] => fail Mistake.bad_cut
    ["tap" | "t", ring] => :play(:tap(parse_ring(ring)))
    ["tap" | "t", ..] => fail Mistake.bad_tap
    ["pass" | "p"] => :play(:pass)
    ["look" | "l"] | [] => :look
    ["hint"] => :hint
    ["guess"] => :guess
    ["help" | "?"] => :help
    ["quit" | "q"] => :quit
    ["yes" | "y"] => :yes
    ["no" | "n"] => :no
    ["score"] => :score
    ["next"] => :next
    else => fail Mistake.unknown
  }
}

// What a match makes of any line, during a bowl or between two.
pub type MatchCommand = score | next | help | quit | other

pub fn parse_for_match(line: Str) -> MatchCommand {
  command = parse(line) catch _ { return :other }
  match command {
    :score => :score
    :next => :next
    :help => :help
    :quit => :quit
    :play(_) | :look | :hint | :guess | :yes | :no => :other
  }
}

fn parse_ring(word: Str) -> Ring {
  if word.parse_digits(10) is some(number) and 1 <= number <= pot.ring_count { return number - 1 }
  fail Mistake.no_such_ring
}

fn parse_cut(run: Str, depth_word: Str) -> Cut {
  (first_word, last_word) = run.cut('-')
  first = parse_ring(first_word)
  last = parse_ring(last_word else first_word)
  if (last - first).abs() >= pot.longest_run { fail Mistake.run_too_long }

  layers = depth_word.parse_digits(10) else fail Mistake.bad_depth
  depth = Thickness.of(layers) else fail Mistake.bad_depth
  Cut { top: min(first, last), bottom: max(first, last), depth }
}

// Returns the cut's rings as they're typed, such as 6 or 2-4.
pub fn spell_run(cut: Cut) -> Text {
  if cut.top == cut.bottom { "{cut.top + 1}" } else { "{cut.top + 1}-{cut.bottom + 1}" }
}

// Returns the line to type for this cut.
pub fn spell(cut: Cut) -> Text { "cut {spell_run(cut)} {cut.depth}" }
