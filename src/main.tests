// These tests run the real main on a simulated machine.
import server/scenarios { run_command, start_command }

fn with_program(scene: fn()) { scenarios.run(main, autostart: false, scene) }

test "the number that's printed plays the same pot again" with scenarios {
  with_program(() => {
    first = run_command("", input: "quit\n")
    number = first.stdout.lines()[0].trim_prefix("One More Clay Ribbon, pot ")
    expect run_command("--pot {number}", input: "quit\n") == first
  })
}

test "the end of the input quits the game" with scenarios {
  with_program(() => {
    ended = run_command("--pot 1", input: "")
    expect ended.exit_code == 0 and ended.stdout.contains("You leave the bowl on the wheel.")
  })
}

test "the computer moves first only if it's asked to" with scenarios {
  with_program(() => {
    expect not run_command("--pot 1").stdout.contains("\nThe computer ")
    expect run_command("--pot 1 --second").stdout.contains("\nThe computer ")
  })
}

test "a wrong option exits with 2" with scenarios {
  with_program(() => {
    expect run_command("--pot clay").exit_code == 2
    expect run_command("--help").stdout.contains("usage")
  })
}

test "a reader that goes away ends the program with 141" with scenarios {
  with_program(() => {
    process = start_command("")
    process.close_output()
    expect process.wait_for_exit(1m) == 141
  })
}

test "an apprentice grabs the biggest safe ribbon, where a master looks ahead" with scenarios {
  with_program(() => {
    expect run_command("--pot 7 --easy", input: "tap 4\n").stdout.contains("a ribbon of 6.")
    expect run_command("--pot 7", input: "tap 4\n").stdout.contains("a ribbon of 4.")
  })
}

test "a spot that only one ring can have is drawn as soft, with no +" with scenarios {
  set_time_limit(120s)
  with_program(() => {
    input = "cut 4-5 2\ncut 1 4\ncut 3-5 1\n" + "cut 6-8 1\n".repeat(3) + "cut 5 1\n"
    lines = run_command("--pot 2", input: input).stdout.lines().last_items(8)
    expect lines[0]
      == " 5     .....###~~~~              ~~~~###.....         7    11    15     0     C"
    expect lines[6] == "That cut is sure to collapse the bowl. Cut anyway? (y/n)"
  })
}

test "the hint doesn't invite a cut once every cut is fatal" with scenarios {
  with_program(() => {
    input = "cut 1 4\ncut 7-8 2\ncut 4 1\ntap 2\ncut 6-8 1\ncut 2 1\ncut 5 1\ncut 7-8 1\n"
      + "tap 4\ncut 5 3\ncut 7 1\nhint\n"
    lines = run_command("--pot 38 --easy", input: input).stdout.lines().last_items(2)
    expect lines[0] == "The bowl can't spare another layer, so it's time to pass."
  })
}

test "a journeyman plays like neither of the other two" with scenarios {
  with_program(() => {
    expect run_command("--pot 7 --medium", input: "tap 4\n").stdout.contains("computer taps ring 4")
  })
}

test "only one rival can be asked for" with scenarios {
  with_program(() => {
    refused = run_command("--easy --medium")
    expect refused.exit_code == 2 and refused.stdout == "" and refused.stderr.contains("--medium")
  })
}

test "a match has 2 to 10 bowls" with scenarios {
  with_program(() => {
    for length in ["1", "11", "0", "-2", "many", ""] {
      refused = run_command("--match {length}")
      expect refused.exit_code == 2 and refused.stdout == "" and refused.stderr.contains("--match")
    }
  })
}

test "outside a match, score and next are unknown, and the help leaves them out" with scenarios {
  with_program(() => {
    lines = run_command("--pot 1", input: "score\nnext\n").stdout.lines().last_items(3)
    expect lines[..2].all(line => line == "Try cut 2-4 1, tap 5, pass, hint, look, help or quit.")
    expect not run_command("--pot 1", input: "help\n").stdout.contains("match")
  })
}

// Leaves out the drawings and the empty lines.
fn sentences(output: Str) -> Text {
  output.lines().filter(line => not line.is_empty() and not line.starts_with(" ")).join("\n")
}

test "a match stops early, with score and next typed along the way" with scenarios {
  with_program(() => {
    input =
      "score\nnext\ncut 1-3 2\nscore\ny\npass\npass\ncut 1 1\n\n Score \nNEXT\n" + "score\npass\n"
    played = run_command("--match 3 --pot 7 --easy", input: input)
    expect played.exit_code == 0
    expect sentences(played.stdout) == """
      One More Clay Ribbon, bowl 1 of 3, pot 7
      Trim more clay than the computer does. Whoever collapses the bowl loses.
      # firm   ~ soft   ? may be soft   . trimmed   taps: Y yours, C the computer's
      Clay: you 0 + computer 0 + bowl 99 = 99.
      Your move?
      Bowls: you 0, computer 0, drawn 0. Kept: you 0, computer 0.
      Finish this bowl first.
      The wall trembles: 1 chance in 7 of a collapse. Cut anyway? (y/n)
      Bowls: you 0, computer 0, drawn 0. Kept: you 0, computer 0.
      Try cut 2-4 1, tap 5, pass, hint, look, help or quit.
      You pass.
      The computer shaves 2 layers off rings 4-6: a ribbon of 6.
      Clay: you 0 + computer 6 + bowl 93 = 99.
      Your move?
      You pass.
      The computer passes.
      The guess is how likely the computer thought each ring was to be soft.
      Clay: you 0 + computer 6 + bowl 93 = 99.
      The bowl goes to the kiln. The computer wins by 6.
      Bowl 1, pot 7: you 0, computer 6. The computer won.
      Bowls: you 0, computer 1, drawn 0. Kept: you 0, computer 6.
      Type next for bowl 2 of 3, or quit.
      Type next for bowl 2 of 3, or quit.
      Type next for bowl 2 of 3, or quit.
      Bowl 1, pot 7: you 0, computer 6. The computer won.
      Bowls: you 0, computer 1, drawn 0. Kept: you 0, computer 6.
      Type next for bowl 2 of 3, or quit.
      Bowl 2 of 3, pot 8
      The computer shaves 6 layers off ring 1: a ribbon of 6.
      Clay: you 0 + computer 6 + bowl 89 = 95.
      Your move?
      Bowl 1, pot 7: you 0, computer 6. The computer won.
      Bowls: you 0, computer 1, drawn 0. Kept: you 0, computer 6.
      You pass.
      The computer passes.
      The guess is how likely the computer thought each ring was to be soft.
      Clay: you 0 + computer 6 + bowl 89 = 95.
      The bowl goes to the kiln. The computer wins by 6.
      Bowl 1, pot 7: you 0, computer 6. The computer won.
      Bowl 2, pot 8: you 0, computer 6. The computer won.
      Bowls: you 0, computer 2, drawn 0. Kept: you 0, computer 12.
      The computer wins the match.
      """
  })
}

// A bowl of a match, given as the single game that it has to equal, and the lines that follow it.
data Leg { options: Text, input: Text, after: Text }

// Checks all that a match of `length` bowls prints.
fn expect_match(length: Int, legs: [Leg]) {
  var inputs = List<Text>(), expected = ""
  for at, leg in legs {
    (title, some(single)) = run_command(leg.options, input: leg.input).stdout.cut('\n') else {
      panic("a game has a title")
    }

    heading = "{at + 1} of {length}, {title.trim_prefix("One More Clay Ribbon, ")}"
    expected += if at == 0 {
      "One More Clay Ribbon, bowl {heading}\n{single}"
    } else {
      "\nBowl {heading}\n{single.trim_prefix(wording.opening.join("\n") + "\n")}"
    }

    expected += "{leg.after}\n"
    inputs.push(leg.input)
  }

  played = run_command("--match {length} {legs[0].options}", input: inputs.join("next\n"))
  expect played.exit_code == 0 and played.stdout == expected
}

test "level bowls go to me on clay" with scenarios {
  set_time_limit(120s)
  with_program(() => {
    expect_match(2, [
      Leg {
        options: "--pot 17",
        input: "cut 1-3 3\ncut 4-5 3\n",
        after: """

          Bowl 1, pot 17: you 15, computer 0. The computer collapsed it.
          Bowls: you 1, computer 0, drawn 0. Kept: you 15, computer 0.
          Type next for bowl 2 of 2, or quit.
          """,
      },
      Leg {
        options: "--pot 18 --second",
        input: "cut 6-8 8\ny\n",
        after: """

          Bowl 1, pot 17: you 15, computer 0. The computer collapsed it.
          Bowl 2, pot 18: you 0, computer 0. You collapsed it.
          Bowls: you 1, computer 1, drawn 0. Kept: you 15, computer 0.
          You win the match on clay!
          """,
      },
    ])
  })
}

test "level bowls go to the computer on clay" with scenarios {
  set_time_limit(120s)
  with_program(() => {
    expect_match(2, [
      Leg {
        options: "--pot 428",
        input: "cut 1 3\n",
        after: """

          Bowl 1, pot 428: you 3, computer 0. The computer collapsed it.
          Bowls: you 1, computer 0, drawn 0. Kept: you 3, computer 0.
          Type next for bowl 2 of 2, or quit.
          """,
      },
      Leg {
        options: "--pot 429 --second",
        input: "cut 6-8 8\ny\n",
        after: """

          Bowl 1, pot 428: you 3, computer 0. The computer collapsed it.
          Bowl 2, pot 429: you 0, computer 6. You collapsed it.
          Bowls: you 1, computer 1, drawn 0. Kept: you 3, computer 6.
          The computer wins the match on clay.
          """,
      },
    ])
  })
}

test "a match can be drawn" with scenarios {
  set_time_limit(120s)
  with_program(() => {
    expect_match(2, [
      Leg {
        options: "--pot 150",
        input: "cut 1 6\n",
        after: """

          Bowl 1, pot 150: you 6, computer 0. The computer collapsed it.
          Bowls: you 1, computer 0, drawn 0. Kept: you 6, computer 0.
          Type next for bowl 2 of 2, or quit.
          """,
      },
      Leg {
        options: "--pot 151 --second",
        input: "cut 6-8 8\ny\n",
        after: """

          Bowl 1, pot 150: you 6, computer 0. The computer collapsed it.
          Bowl 2, pot 151: you 0, computer 6. You collapsed it.
          Bowls: you 1, computer 1, drawn 0. Kept: you 6, computer 6.
          The match is a draw.
          """,
      },
    ])
  })
}

test "the master gambles when it's behind in the bowl, and not just in the match" with scenarios {
  set_time_limit(120s)
  with_program(() => {
    expect_match(2, [
      Leg {
        options: "--pot 310",
        input: "cut 1-2 3\n",
        after: """

          Bowl 1, pot 310: you 6, computer 0. The computer collapsed it.
          Bowls: you 1, computer 0, drawn 0. Kept: you 6, computer 0.
          Type next for bowl 2 of 2, or quit.
          """,
      },
      Leg {
        options: "--pot 311 --second",
        input: "cut 6-8 8\ny\n",
        after: """

          Bowl 1, pot 310: you 6, computer 0. The computer collapsed it.
          Bowl 2, pot 311: you 0, computer 0. You collapsed it.
          Bowls: you 1, computer 1, drawn 0. Kept: you 6, computer 0.
          You win the match on clay!
          """,
      },
    ])
  })
}

test "a bowl that the master starts is still standing for my first move" with scenarios {
  set_time_limit(120s)
  with_program(() => {
    expect_match(2, [
      Leg {
        options: "--pot 157",
        input: "cut 6-8 8\ny\n",
        after: """

          Bowl 1, pot 157: you 0, computer 0. You collapsed it.
          Bowls: you 0, computer 1, drawn 0. Kept: you 0, computer 0.
          Type next for bowl 2 of 2, or quit.
          """,
      },
      Leg { options: "--pot 158 --second", input: "", after: "You leave the match unfinished." },
    ])
  })
}

test "a drawn bowl counts for neither potter" with scenarios {
  with_program(() => {
    expect_match(2, [
      Leg {
        options: "--pot 21 --easy --second",
        input: "cut 7-8 3\ncut 7-8 1\ncut 6-8 1\ntap 2\ncut 2-2 4\ncut 3-5 1\ntap 3\n"
          + "cut 3-3 5\ncut 4-6 1\ntap 4\ncut 6-8 1\ntap 5\ncut 6-8 1\ntap 6\ntap 7\n"
          + "cut 7-7 2\npass\n",
        after: """

          Bowl 1, pot 21: you 34, computer 34. A draw.
          Bowls: you 0, computer 0, drawn 1. Kept: you 34, computer 34.
          Type next for bowl 2 of 2, or quit.
          """,
      },
      Leg {
        options: "--pot 22 --easy",
        input: "cut 1-1 6\ncut 4-6 1\ncut 2-3 1\ntap 2\ncut 2-4 1\ntap 3\ncut 3-3 4\n"
          + "tap 4\ncut 6-8 2\ncut 8-8 2\ntap 5\ncut 5-5 2\ntap 6\ncut 7-8 2\npass\n",
        after: """

          Bowl 1, pot 21: you 34, computer 34. A draw.
          Bowl 2, pot 22: you 32, computer 21. You won.
          Bowls: you 1, computer 0, drawn 1. Kept: you 66, computer 55.
          You win the match!
          """,
      },
    ])
  })
}

test "pot 0 follows the largest, and the end of the input leaves the match" with scenarios {
  with_program(() => {
    expect_match(10, [
      Leg {
        options: "--pot 18446744073709551615 --easy --second",
        input: "pass\n",
        after: """

          Bowl 1, pot 18446744073709551615: you 0, computer 6. The computer won.
          Bowls: you 0, computer 1, drawn 0. Kept: you 0, computer 6.
          Type next for bowl 2 of 10, or quit.
          """,
      },
      Leg { options: "--pot 0 --easy", input: "tap 5\n", after: "You leave the match unfinished." },
    ])
  })
}

test "the number that's printed plays the same match again" with scenarios {
  with_program(() => {
    first = run_command("--match 2 --easy", input: "pass\npass\nnext\n")
    number = first.stdout.lines()[0].trim_prefix("One More Clay Ribbon, bowl 1 of 2, pot ")
    expect run_command("--match 2 --easy --pot {number}", input: "pass\npass\nnext\n") == first
  })
}

const guess_heading = "How likely each ring is to be soft, as the computer reads your play:\n"

const first_guess =
  guess_heading + "1: 0%  2: 43%  3: 43%  4: 43%  5: 43%  6: 43%  7: 43%  8: 43%\n"

const bluffed_guess =
  guess_heading + "1: 0%  2: 65%  3: 39%  4: 39%  5: 39%  6: 39%  7: 39%  8: 39%\n"

const wasted = "The apprentice doesn't play by these guesses, so bluffing it is wasted.\n"

const unknown_reply = "Try cut 2-4 1, tap 5, pass, hint, look, help or quit.\n"

// Returns what's printed after each prompt for a move, up to the report of the next move or the
// farewell.
fn replies(options: Str, input: Str) -> List<Text> {
  played = run_command(options, input: input)
  expect played.exit_code == 0
  played.stdout.split_text("Your move?\n")
    .list()[1..]
    .map(rest => "{rest.cut_text("You shave ").0.cut_text("You tap ").0.cut_text("You leave ").0}")
}

test "guess shows a bluff at work" with scenarios {
  with_program(() => {
    expect replies("--pot 59", "guess\ntap 2\nguess\ncut 1 1\nguess\nguess\n")
      == [first_guess, first_guess, bluffed_guess + bluffed_guess]
  })
}

test "guess has no short form, and follows hint in the help" with scenarios {
  with_program(() => {
    expect replies("--pot 7", " GUESS \nguess 3\ng\nhelp\n")
      == [first_guess + unknown_reply + unknown_reply + wording.help + "\n"]
    expect wording.help.contains(
      "you know is safe\n  guess       see what the computer makes of your play\n  look "
    )
  })
}

test "guess drops a risky cut" with scenarios {
  with_program(() => {
    warning = "That cut is sure to collapse the bowl. Cut anyway? (y/n)\n"
    expect replies("--pot 3 --easy --second", "cut 6-8 8\nguess\ny\nguess\n")
      == [warning + first_guess + wasted + unknown_reply + first_guess + wasted]
  })
}

test "guess counts the loads that the bowl has held" with scenarios {
  with_program(() => {
    expect replies("--pot 1 --easy", "cut 7 3\ny\nguess\n") == [
      "The wall trembles: 3 chances in 7 of a collapse. Cut anyway? (y/n)\n",
      guess_heading + "1: 0%  2: 50%  3: 50%  4: 50%  5: 50%  6: 50%  7: 0%  8: 50%\n" + wasted,
    ]
  })
}

test "guess works against a journeyman" with scenarios {
  with_program(() => {
    expect replies("--pot 2 --medium --second", "guess\ncut 1 1\nguess\n")
      == [first_guess, first_guess]
  })
}

test "in a match, guess is about the bowl on the wheel, and ? helps between bowls" with scenarios {
  with_program(() => {
    input = "tap 2\ncut 1 1\nguess\ncut 6-8 8\ny\nguess\n?\nnext\nguess\n"
    warning = "That cut is sure to collapse the bowl. Cut anyway? (y/n)\n"
    expect replies("--match 2 --pot 59", input) == ["", "", bluffed_guess + warning, first_guess]

    prompt = "Type next for bowl 2 of 2, or quit.\n"
    help = "{wording.help}\n{wording.match_help}\n"
    expect run_command("--match 2 --pot 59", input: input).stdout
      .contains("computer 10.\n{prompt}{prompt}{help}{prompt}\nBowl 2 of 2, pot 60\n")
  })
}

const caution = "The computer has tapped a ring that this could break, so the odds may be worse.\n"

test "the odds come with a caution if a ring that the computer tapped could break" with scenarios {
  with_program(() => {
    odds = "The wall trembles: 1 chance in 6 of a collapse. Cut anyway? (y/n)\n"
    sure = "That cut is sure to collapse the bowl. Cut anyway? (y/n)\n"
    expect replies("--pot 379 --second", "cut 6-8 2\ncut 6 3\ncut 5-7 1\nn\ncut 5 4\ncut 5 1\ny\n")
      == ["", "{odds}{caution}{odds}You lift the tool. ", "{sure}{caution}{odds}"]
  })
}

test "the master takes the last layer when that wins" with scenarios {
  set_time_limit(120s)
  with_program(() => {
    input = "cut 1-2 3\ncut 7-8 3\ncut 8 2\ncut 1 2\ntap 6\ncut 6 4\ncut 5 1\ntap 2\ncut 2 4\n"
      + "cut 8 3\ncut 4-5 1\ntap 4\ncut 6 1\ncut 4 2\ntap 5\npass\n"
    lines = sentences(run_command("--pot 198", input: input).stdout).lines().last_items(8)
    expect lines[0] == "The computer shaves 1 layer off ring 7: a ribbon of 1."
    expect lines[7] == "The bowl goes to the kiln. The computer wins by 1."
  })
}

test "the journeyman takes the last layer when that wins" with scenarios {
  with_program(() => {
    input = "cut 1-2 2\ncut 7-8 2\ncut 6-8 1\ntap 2\ncut 8 3\ncut 6 2\ncut 4 2\ncut 6-7 1\n"
      + "tap 4\ncut 4-6 1\ntap 5\ncut 5 2\npass\n"
    played = run_command("--pot 233 --medium --second", input: input)
    lines = sentences(played.stdout).lines().last_items(8)
    expect lines[0] == "The computer shaves 1 layer off ring 7: a ribbon of 1."
    expect lines[7] == "The bowl goes to the kiln. The computer wins by 2."
  })
}

test "the master doesn't gamble while it's level" with scenarios {
  with_program(() => {
    expect run_command("--pot 158 --second").stdout.lines()[8]
      == "The computer shaves 1 layer off rings 2-4: a ribbon of 3."
  })
}

test "the master doesn't gamble while it's ahead" with scenarios {
  with_program(() => {
    lines =
      sentences(run_command("--pot 506", input: "tap 7\ntap 6\n").stdout).lines().last_items(4)
    expect lines[0] == "The computer shaves 3 layers off rings 7-8: a ribbon of 6."
    expect lines[1..3] == ["Clay: you 0 + computer 11 + bowl 81 = 92.", "Your move?"]
  })
}

test "guess names a ring that it leaves out, though I know that it's soft" with scenarios {
  set_time_limit(120s)
  with_program(() => {
    input = "cut 4-6 3\ncut 1 3\ntap 2\ntap 1\ncut 2 4\ncut 3-5 1\ncut 8 2\ntap 8\ntap 4\nguess\n"
    expect replies("--pot 645163 --second", input).last()
      == guess_heading
        + "1: 0%  2: 0%  3: 67%  4: 67%  5: 67%  6: 0%  7: 100%  8: 0%\n"
        + "This leaves out what the computer heard in ring 3.\n"
  })
}

test "guess stops leaving a ring out once I've tapped it too" with scenarios {
  with_program(() => {
    odds = "The wall trembles: 1 chance in 7 of a collapse. Cut anyway? (y/n)\n"
    left_out = "This leaves out what the computer heard in ring 2.\n"
    expect replies("--pot 3 --second", "cut 2-3 1\ncut 2 2\nguess\ny\ntap 2\nguess\n") == [
      odds + caution + odds + first_guess + left_out + unknown_reply,
      guess_heading + "1: 0%  2: 0%  3: 50%  4: 50%  5: 50%  6: 50%  7: 50%  8: 50%\n",
    ]
  })
}

test "guess says that a bluff is wasted on the apprentice" with scenarios {
  with_program(() => {
    for options in ["--pot 59 --easy", "--match 2 --pot 59 --easy"] {
      expect replies(options, "tap 2\ncut 1 1\nguess\n") == ["", "", bluffed_guess + wasted]
    }
  })
}

test "the line about the apprentice follows the rings that guess leaves out" with scenarios {
  with_program(() => {
    input = "cut 4-6 2\ncut 1 4\ncut 8 2\ncut 4 1\ncut 6-8 1\nguess\n"
    expect replies("--pot 9 --easy", input).last()
      == guess_heading
        + "1: 0%  2: 33%  3: 44%  4: 44%  5: 44%  6: 44%  7: 44%  8: 44%\n"
        + "This leaves out what the computer heard in rings 2, 3.\n"
        + wasted
  })
}
