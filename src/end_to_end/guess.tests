// The guess command.
import server/scenarios { run_command }
import ../main { caution, replies, with_program }
import ../wording

const guess_heading = "How likely each ring is to be soft, as the computer reads your play:\n"

const first_guess =
  guess_heading + "1: 0%  2: 43%  3: 43%  4: 43%  5: 43%  6: 43%  7: 43%  8: 43%\n"

const bluffed_guess =
  guess_heading + "1: 0%  2: 65%  3: 39%  4: 39%  5: 39%  6: 39%  7: 39%  8: 39%\n"

const wasted = "The apprentice doesn't play by these guesses, so bluffing it is wasted.\n"

const unknown_reply = "Try cut 2-4 1, tap 5, pass, hint, look, help or quit.\n"

test "guess shows a bluff at work" with scenarios {
  with_program(() => {
    expect replies("--pot 59", "guess\ntap 2\nguess\ncut 1 1\nguess\nguess\n")
      == [first_guess, first_guess, bluffed_guess + bluffed_guess]
  })
}

test "guess counts the loads that the bowl has held" with scenarios {
  with_program(() => {
    expect replies("--pot 1 --easy", "cut 7 3\ny\nguess\n") == [
      "The wall trembles: 3 chances in 7 of a collapse. Cut anyway? (y/n)\n",
      guess_heading + "1: 0%  2: 50%  3: 50%  4: 50%  5: 50%  6: 50%  7: 0%  8: 50%\n" + wasted,
    ]
  })
}

test "guess has no short form, and follows hint in the help" with scenarios {
  with_program(() => {
    expect replies("--pot 7", " GUESS \nguess 3\ng\nhelp\n")
      == [first_guess + unknown_reply + unknown_reply + wording.help + "\n"]
    expect wording.help.contains(
      "you know is safe\n  guess       see what the computer makes of your play\n  look "
    )
  })
}

test "guess drops a risky cut" with scenarios {
  with_program(() => {
    warning = "That cut is sure to collapse the bowl. Cut anyway? (y/n)\n"
    expect replies("--pot 3 --easy --second", "cut 6-8 8\nguess\ny\nguess\n")
      == [warning + first_guess + wasted + unknown_reply + first_guess + wasted]
  })
}

test "guess names a ring that it leaves out, though I know that it's soft" with scenarios {
  set_time_limit(120s)
  with_program(() => {
    input = "cut 4-6 3\ncut 1 3\ntap 2\ntap 1\ncut 2 4\ncut 3-5 1\ncut 8 2\ntap 8\ntap 4\nguess\n"
    expect replies("--pot 645163 --second", input).last()
      == guess_heading
        + "1: 0%  2: 0%  3: 67%  4: 67%  5: 67%  6: 0%  7: 100%  8: 0%\n"
        + "This leaves out what the computer heard in ring 3.\n"
  })
}

test "guess stops leaving a ring out once I've tapped it too" with scenarios {
  with_program(() => {
    odds = "The wall trembles: 1 chance in 7 of a collapse. Cut anyway? (y/n)\n"
    left_out = "This leaves out what the computer heard in ring 2.\n"
    expect replies("--pot 3 --second", "cut 2-3 1\ncut 2 2\nguess\ny\ntap 2\nguess\n") == [
      odds + caution + odds + first_guess + left_out + unknown_reply,
      guess_heading + "1: 0%  2: 0%  3: 50%  4: 50%  5: 50%  6: 50%  7: 50%  8: 50%\n",
    ]
  })
}

test "guess works against a journeyman" with scenarios {
  with_program(() => {
    expect replies("--pot 2 --medium --second", "guess\ncut 1 1\nguess\n")
      == [first_guess, first_guess]
  })
}

test "guess says that a bluff is wasted on the apprentice" with scenarios {
  with_program(() => {
    for options in ["--pot 59 --easy", "--match 2 --pot 59 --easy"] {
      expect replies(options, "tap 2\ncut 1 1\nguess\n") == ["", "", bluffed_guess + wasted]
    }
  })
}

test "the line about the apprentice follows the rings that guess leaves out" with scenarios {
  with_program(() => {
    input = "cut 4-6 2\ncut 1 4\ncut 8 2\ncut 4 1\ncut 6-8 1\nguess\n"
    expect replies("--pot 9 --easy", input).last()
      == guess_heading
        + "1: 0%  2: 33%  3: 44%  4: 44%  5: 44%  6: 44%  7: 44%  8: 44%\n"
        + "This leaves out what the computer heard in rings 2, 3.\n"
        + wasted
  })
}

test "in a match, guess is about the bowl on the wheel, and ? helps between bowls" with scenarios {
  with_program(() => {
    input = "tap 2\ncut 1 1\nguess\ncut 6-8 8\ny\nguess\n?\nnext\nguess\n"
    warning = "That cut is sure to collapse the bowl. Cut anyway? (y/n)\n"
    expect replies("--match 2 --pot 59", input) == ["", "", bluffed_guess + warning, first_guess]

    prompt = "Type next for bowl 2 of 2, or quit.\n"
    help = "{wording.help}\n{wording.match_help}\n"
    expect run_command("--match 2 --pot 59", input: input).stdout
      .contains("computer 10.\n{prompt}{prompt}{help}{prompt}\nBowl 2 of 2, pot 60\n")
  })
}
