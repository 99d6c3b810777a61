// Whole matches.
import server/scenarios { run_command }
import ../main { sentences, with_program }
import ../wording

// A bowl of a match, given as the single game that it has to equal, and the lines that follow it.
data Leg { options: Text, input: Text, after: Text }

// Checks all that a match of `length` bowls prints.
fn expect_match(length: Int, legs: [Leg]) {
  var inputs = List<Text>(), expected = ""
  for at, leg in legs {
    (title, some(single)) = run_command(leg.options, input: leg.input).stdout.cut('\n') else {
      panic("a game has a title")
    }

    heading = "{at + 1} of {length}, {title.trim_prefix("One More Clay Ribbon, ")}"
    expected += if at == 0 {
      "One More Clay Ribbon, bowl {heading}\n{single}"
    } else {
      "\nBowl {heading}\n{single.trim_prefix(wording.opening.join("\n") + "\n")}"
    }

    expected += "{leg.after}\n"
    inputs.push(leg.input)
  }

  played = run_command("--match {length} {legs[0].options}", input: inputs.join("next\n"))
  expect played.exit_code == 0 and played.stdout == expected
}

// Checks a match of two against the master. It collapses the first bowl in answer to `input`, and I
// collapse the second at once. `mine` and `computers` are the clay that we keep.
fn expect_one_bowl_each(pot: Int, input: Str, mine: Int, computers: Int, verdict: Str) {
  first_bowl = "Bowl 1, pot {pot}: you {mine}, computer 0. The computer collapsed it."
  expect_match(2, [
    Leg {
      options: "--pot {pot}",
      input,
      after: """

        {first_bowl}
        Bowls: you 1, computer 0, drawn 0. Kept: you {mine}, computer 0.
        Type next for bowl 2 of 2, or quit.
        """,
    },
    Leg {
      options: "--pot {pot + 1} --second",
      input: "cut 6-8 8\ny\n",
      after: """

        {first_bowl}
        Bowl 2, pot {pot + 1}: you 0, computer {computers}. You collapsed it.
        Bowls: you 1, computer 1, drawn 0. Kept: you {mine}, computer {computers}.
        {verdict}
        """,
    },
  ])
}

test "outside a match, score and next are unknown, and the help leaves them out" with scenarios {
  with_program(() => {
    lines = run_command("--pot 1", input: "score\nnext\n").stdout.lines().last_items(3)
    expect lines[..2].all(line => line == "Try cut 2-4 1, tap 5, pass, hint, look, help or quit.")
    expect not run_command("--pot 1", input: "help\n").stdout.contains("match")
  })
}

test "a match stops early, with score and next typed along the way" with scenarios {
  with_program(() => {
    input =
      "score\nnext\ncut 1-3 2\nscore\ny\npass\npass\ncut 1 1\n\n Score \nNEXT\n" + "score\npass\n"
    played = run_command("--match 3 --pot 7 --easy", input: input)
    expect played.exit_code == 0
    expect sentences(played.stdout) == """
      One More Clay Ribbon, bowl 1 of 3, pot 7
      Trim more clay than the computer does. Whoever collapses the bowl loses.
      # firm   ~ soft   ? may be soft   . trimmed   taps: Y yours, C the computer's
      Clay: you 0 + computer 0 + bowl 99 = 99.
      Your move?
      Bowls: you 0, computer 0, drawn 0. Kept: you 0, computer 0.
      Finish this bowl first.
      The wall trembles: 1 chance in 7 of a collapse. Cut anyway? (y/n)
      Bowls: you 0, computer 0, drawn 0. Kept: you 0, computer 0.
      Try cut 2-4 1, tap 5, pass, hint, look, help or quit.
      You pass.
      The computer shaves 2 layers off rings 4-6: a ribbon of 6.
      Clay: you 0 + computer 6 + bowl 93 = 99.
      Your move?
      You pass.
      The computer passes.
      The guess is how likely the computer thought each ring was to be soft.
      Clay: you 0 + computer 6 + bowl 93 = 99.
      The bowl goes to the kiln. The computer wins by 6.
      Bowl 1, pot 7: you 0, computer 6. The computer won.
      Bowls: you 0, computer 1, drawn 0. Kept: you 0, computer 6.
      Type next for bowl 2 of 3, or quit.
      Type next for bowl 2 of 3, or quit.
      Type next for bowl 2 of 3, or quit.
      Bowl 1, pot 7: you 0, computer 6. The computer won.
      Bowls: you 0, computer 1, drawn 0. Kept: you 0, computer 6.
      Type next for bowl 2 of 3, or quit.
      Bowl 2 of 3, pot 8
      The computer shaves 6 layers off ring 1: a ribbon of 6.
      Clay: you 0 + computer 6 + bowl 89 = 95.
      Your move?
      Bowl 1, pot 7: you 0, computer 6. The computer won.
      Bowls: you 0, computer 1, drawn 0. Kept: you 0, computer 6.
      You pass.
      The computer passes.
      The guess is how likely the computer thought each ring was to be soft.
      Clay: you 0 + computer 6 + bowl 89 = 95.
      The bowl goes to the kiln. The computer wins by 6.
      Bowl 1, pot 7: you 0, computer 6. The computer won.
      Bowl 2, pot 8: you 0, computer 6. The computer won.
      Bowls: you 0, computer 2, drawn 0. Kept: you 0, computer 12.
      The computer wins the match.
      """
  })
}

test "level bowls go to me on clay" with scenarios {
  set_time_limit(120s)
  with_program(() => {
    expect_one_bowl_each(
      17,
      "cut 1-3 3\ncut 4-5 3\n",
      mine: 15,
      computers: 0,
      verdict: "You win the match on clay!",
    )
  })
}

test "level bowls go to the computer on clay" with scenarios {
  set_time_limit(120s)
  with_program(() => {
    expect_one_bowl_each(
      428,
      "cut 1 3\n",
      mine: 3,
      computers: 6,
      verdict: "The computer wins the match on clay.",
    )
  })
}

test "a match can be drawn" with scenarios {
  set_time_limit(120s)
  with_program(() => {
    expect_one_bowl_each(150, "cut 1 6\n", mine: 6, computers: 6, verdict: "The match is a draw.")
  })
}

test "a drawn bowl counts for neither potter" with scenarios {
  with_program(() => {
    expect_match(2, [
      Leg {
        options: "--pot 21 --easy --second",
        input: "cut 7-8 3\ncut 7-8 1\ncut 6-8 1\ntap 2\ncut 2-2 4\ncut 3-5 1\ntap 3\n"
          + "cut 3-3 5\ncut 4-6 1\ntap 4\ncut 6-8 1\ntap 5\ncut 6-8 1\ntap 6\ntap 7\n"
          + "cut 7-7 2\npass\n",
        after: """

          Bowl 1, pot 21: you 34, computer 34. A draw.
          Bowls: you 0, computer 0, drawn 1. Kept: you 34, computer 34.
          Type next for bowl 2 of 2, or quit.
          """,
      },
      Leg {
        options: "--pot 22 --easy",
        input: "cut 1-1 6\ncut 4-6 1\ncut 2-3 1\ntap 2\ncut 2-4 1\ntap 3\ncut 3-3 4\n"
          + "tap 4\ncut 6-8 2\ncut 8-8 2\ntap 5\ncut 5-5 2\ntap 6\ncut 7-8 2\npass\n",
        after: """

          Bowl 1, pot 21: you 34, computer 34. A draw.
          Bowl 2, pot 22: you 32, computer 21. You won.
          Bowls: you 1, computer 0, drawn 1. Kept: you 66, computer 55.
          You win the match!
          """,
      },
    ])
  })
}

test "the master gambles when it's behind in the bowl, and not just in the match" with scenarios {
  set_time_limit(120s)
  with_program(() => {
    expect_one_bowl_each(
      310,
      "cut 1-2 3\n",
      mine: 6,
      computers: 0,
      verdict: "You win the match on clay!",
    )
  })
}

test "a bowl that the master starts is still standing for my first move" with scenarios {
  set_time_limit(120s)
  with_program(() => {
    expect_match(2, [
      Leg {
        options: "--pot 157",
        input: "cut 6-8 8\ny\n",
        after: """

          Bowl 1, pot 157: you 0, computer 0. You collapsed it.
          Bowls: you 0, computer 1, drawn 0. Kept: you 0, computer 0.
          Type next for bowl 2 of 2, or quit.
          """,
      },
      Leg { options: "--pot 158 --second", input: "", after: "You leave the match unfinished." },
    ])
  })
}

test "pot 0 follows the largest, and the end of the input leaves the match" with scenarios {
  with_program(() => {
    expect_match(10, [
      Leg {
        options: "--pot 18446744073709551615 --easy --second",
        input: "pass\n",
        after: """

          Bowl 1, pot 18446744073709551615: you 0, computer 6. The computer won.
          Bowls: you 0, computer 1, drawn 0. Kept: you 0, computer 6.
          Type next for bowl 2 of 10, or quit.
          """,
      },
      Leg { options: "--pot 0 --easy", input: "tap 5\n", after: "You leave the match unfinished." },
    ])
  })
}
