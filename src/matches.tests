// Returns what's printed in answer to the last of the lines, in a match of 3 that starts on pot 7.
fn reply(lines: [Str]) -> List<Text> {
  var contest = Match(3, 7, :person, :apprentice)
  for line in lines {
    _ = contest.take_output()
    contest.answer(line)
  }

  contest.take_output()
}

const empty_card = "Bowls: you 0, computer 0, drawn 0. Kept: you 0, computer 0."
const prompt = "Type next for bowl 2 of 3, or quit."

// Two passes lose the first bowl.
const card_and_prompt: List<Text> = [
  "Bowl 1, pot 7: you 0, computer 6. The computer won.",
  "Bowls: you 0, computer 1, drawn 0. Kept: you 0, computer 6.",
  prompt,
]

test "a verdict is followed by the card and the prompt" {
  expect reply(["pass", "pass"]).last_items(5)
    == ["The bowl goes to the kiln. The computer wins by 6.", ""] + card_and_prompt
}

test "during a bowl, score and next cost no turn, and drop a risky cut" {
  expect reply(["score"]) == [empty_card]
  expect reply(["next"]) == ["Finish this bowl first."]

  line = each("score", "next")
  expect reply([line, "tap 2"]) == reply(["tap 2"])
  expect reply(["cut 1-3 2", line, "y"]) == [commands.Mistake.unknown.message]
  expect reply(["cut 1-3 2", "y"])[0] == "You shave 2 layers off rings 1-3: a ribbon of 6."
}

test "the help explains the match too" {
  expect reply([each("help", "?")]) == [wording.help, wording.match_help]
  expect reply(["pass", "pass", "help"]) == [wording.help, wording.match_help, prompt]
  expect wording.match_help.contains(each("  score ", "  next ", "most clay kept"))
}

test "between bowls, only next goes on" {
  expect reply(["pass", "pass", "score"]) == card_and_prompt
  expect reply(["pass", "pass", each("", "pass", "cut 1 1", "y", "n", "hint", "look", "?", "x")])
    == [prompt]
  expect reply(["pass", "pass", "next"])[..3]
    == ["", "Bowl 2 of 3, pot 8", "The computer shaves 6 layers off ring 1: a ribbon of 6."]
}

test "quitting leaves the match unfinished" {
  quit = each("quit", "q")
  expect reply(["pass", "pass", quit]) == ["You leave the match unfinished."]
  expect reply(["cut 1-3 2", quit]) == [
    "You leave the bowl on the wheel. Clay: you 0 + computer 0 + bowl 99 = 99.",
    "You leave the match unfinished.",
  ]
}
