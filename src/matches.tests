import ./game { Move }
import ./habits
import ./samples { Step }
import ./view { View }

// Returns what's printed in answer to the last of the lines, in a match of 3 that starts on pot 7.
fn reply(lines: [Str]) -> List<Text> {
  var contest = Match(3, 7, :person, :apprentice)
  for line in lines {
    _ = contest.take_output()
    contest.answer(line)
  }

  contest.take_output()
}

const empty_card = "Bowls: you 0, computer 0, drawn 0. Kept: you 0, computer 0."
const prompt = "Type next for bowl 2 of 3, or quit."

// Two passes lose the first bowl.
const card_and_prompt: List<Text> = [
  "Bowl 1, pot 7: you 0, computer 6. The computer won.",
  "Bowls: you 0, computer 1, drawn 0. Kept: you 0, computer 6.",
  prompt,
]

test "a verdict is followed by the card and the prompt" {
  expect reply(["pass", "pass"]).last_items(5)
    == ["The bowl goes to the kiln. The computer wins by 6.", ""] + card_and_prompt
}

test "during a bowl, score and next cost no turn, and drop a risky cut" {
  expect reply(["score"]) == [empty_card]
  expect reply(["next"]) == ["Finish this bowl first."]

  line = each("score", "next")
  expect reply([line, "tap 2"]) == reply(["tap 2"])
  expect reply(["cut 1-3 2", line, "y"]) == [commands.Mistake.unknown.message]
  expect reply(["cut 1-3 2", "y"])[0] == "You shave 2 layers off rings 1-3: a ribbon of 6."
}

test "the help explains the match too" {
  help = each("help", "?")
  expect reply([help]) == [wording.help, wording.match_help]
  expect reply(["pass", "pass", help]) == [wording.help, wording.match_help, prompt]
  expect wording.match_help.contains(each("  score ", "  next ", "most clay kept"))
}

test "between bowls, only next goes on" {
  expect reply(["pass", "pass", "score"]) == card_and_prompt
  expect reply([
    "pass",
    "pass",
    each("", "pass", "cut 1 1", "y", "n", "hint", "guess", "look", "x"),
  ]) == [prompt]
  expect reply(["pass", "pass", "next"])[..3]
    == ["", "Bowl 2 of 3, pot 8", "The computer shaves 6 layers off ring 1: a ribbon of 6."]
}

test "quitting leaves the match unfinished" {
  quit = each("quit", "q")
  expect reply(["pass", "pass", quit]) == ["You leave the match unfinished."]
  expect reply(["cut 1-3 2", quit]) == [
    "You leave the bowl on the wheel. Clay: you 0 + computer 0 + bowl 99 = 99.",
    "You leave the match unfinished.",
  ]
}

// What a player who reads just the end of each game would note down. Mine come first.
type Tally { won: [Int; 2] = [0, 0], kept: [Int; 2] = [0, 0], bowls: Int = 0 }

fn Tally.note(edit self, scores: Str, verdict: Str) {
  [_, _, mine, _, _, theirs, ..] = scores.words().list() else panic("a line of scores")
  @bowls += 1
  if verdict.ends_with("!") { @won[0] += 1 }
  if verdict.contains("computer wins") { @won[1] += 1 }
  if not verdict.starts_with("You collapsed") { @kept[0] += mine.to_int() else panic("a score") }
  if not verdict.starts_with("The computer collapsed") {
    @kept[1] += theirs.to_int() else panic("a score")
  }
}

fn Tally.totals(self) -> Text {
  "Bowls: you {@won[0]}, computer {@won[1]}, drawn {@bowls - @won.sum()}."
    + " Kept: you {@kept[0]}, computer {@kept[1]}."
}

fn Tally.last_line(self, length: Int) -> Text {
  left = length - @bowls
  if @won[0] > @won[1] + left { return "You win the match!" }
  if @won[1] > @won[0] + left { return "The computer wins the match." }
  if left > 0 {
    return "Type next for bowl {@bowls + 1} of {length}, or quit."
  }

  if @kept[0] > @kept[1] { return "You win the match on clay!" }
  if @kept[1] > @kept[0] { return "The computer wins the match on clay." }
  "The match is a draw."
}

// The player takes the steps, with a yes after each, and then cuts what's safe without any taps.
fn next_line(board: Board, steps: [Step], at: Int) -> Text {
  if at < 2 * steps.size and at % 2 == 1 { return "y" }
  safe_cut = habits.biggest_safe_cut(View { board, found: [none; 8] })
  careful: Move = if safe_cut is some(cut) { :cut(cut) } else { :pass }
  match steps.get(at / 2)?.move() else careful {
    :cut(cut) => commands.spell(cut)
    :tap(ring) => "tap {ring + 1}"
    :pass => "pass"
  }
}

test "each bowl prints what a single game does, and the card follows from the verdicts" (
  length: Length,
  first_pot: u64,
  first: Potter,
  plans: [List<Step>; 10],
) {
  set_time_limit(120s)
  var contest = Match(length, first_pot, first, :apprentice), tally = Tally {}
  var pot = first_pot, starter = first
  var heading = ["One More Clay Ribbon, bowl 1 of {length}, pot {pot}"] + wording.opening
  for steps in plans {
    var single = Session(wheel.numbered_game(pot, starter), :apprentice), at = 0
    while not single.is_over() {
      line = next_line(single.board(), steps, at)
      single.answer(line)
      contest.answer(line)
      at += 1
    }

    expected = heading + single.take_output() + [""]
    tally.note(expected[expected.size - 3], expected[expected.size - 2])
    printed = contest.take_output()
    expect printed.size == expected.size + tally.bowls + 2 and printed[..expected.size] == expected
    expect printed.last_items(2) == [tally.totals(), tally.last_line(length)]
    expect contest.is_over() == not tally.last_line(length).starts_with("Type next")
    if contest.is_over() { return }

    contest.answer("next")
    pot = if pot == u64.max_value() { 0 } else { pot + 1 }
    starter = starter.rival()
    heading = ["", "Bowl {tally.bowls + 1} of {length}, pot {pot}"]
  }
}

test "however often I ask for a guess, the same moves give the same match" (
  first_pot: u64,
  first: Potter,
  steps: List<Step>,
) {
  set_time_limit(120s)
  var quiet = Match(2, first_pot, first, :apprentice), asking = copy quiet, at = 0
  expect asking.take_output() == quiet.take_output()
  while not quiet.is_over() {
    line = if quiet.session is some(session) {
      next_line(session.board(), steps, at)
    } else {
      "next"
    }

    // A guess just before a yes would drop the cut that's waiting for it.
    if line != "y" {
      for _ in 0..at % 3 { asking.answer("guess") }
      _ = asking.take_output()
    }

    quiet.answer(line)
    asking.answer(line)
    expect asking.take_output() == quiet.take_output()
    at += 1
  }
}

test "every bowl is played against the rival that was asked for" {
  set_time_limit(120s)
  skill = each(Skill.all)
  var contest = Match(2, 2, :person, skill)
  for line in ["cut 6-8 8", "y"] { contest.answer(line) }
  _ = contest.take_output()
  contest.answer("next")

  var single = Session(wheel.numbered_game(3, :computer), skill)
  expect contest.take_output()[2..] == single.take_output()
}
