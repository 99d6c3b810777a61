// These tests run the real main on a simulated machine.
import server/scenarios { run_command, start_command }

fn with_program(scene: fn()) { scenarios.run(main, autostart: false, scene) }

test "the number that's printed plays the same pot again" with scenarios {
  with_program(() => {
    first = run_command("", input: "quit\n")
    number = first.stdout.lines()[0].trim_prefix("One More Clay Ribbon, pot ")
    expect run_command("--pot {number}", input: "quit\n") == first
  })
}

test "the end of the input quits the game" with scenarios {
  with_program(() => {
    ended = run_command("--pot 1", input: "")
    expect ended.exit_code == 0 and ended.stdout.contains("You leave the bowl on the wheel.")
  })
}

test "the computer moves first only if it's asked to" with scenarios {
  with_program(() => {
    expect not run_command("--pot 1").stdout.contains("\nThe computer ")
    expect run_command("--pot 1 --second").stdout.contains("\nThe computer ")
  })
}

test "a wrong option exits with 2" with scenarios {
  with_program(() => {
    expect run_command("--pot clay").exit_code == 2
    expect run_command("--help").stdout.contains("usage")
  })
}

test "a reader that goes away ends the program with 141" with scenarios {
  with_program(() => {
    process = start_command("")
    process.close_output()
    expect process.wait_for_exit(1m) == 141
  })
}

test "an apprentice grabs the biggest safe ribbon, where a master looks ahead" with scenarios {
  with_program(() => {
    expect run_command("--pot 7 --easy", input: "tap 4\n").stdout.contains("a ribbon of 6.")
    expect run_command("--pot 7", input: "tap 4\n").stdout.contains("a ribbon of 4.")
  })
}

test "a spot that only one ring can have is drawn as soft, with no +" with scenarios {
  set_time_limit(120s)
  with_program(() => {
    input = "cut 4-5 2\ncut 1 4\ncut 3-5 1\n" + "cut 6-8 1\n".repeat(3) + "cut 5 1\n"
    lines = run_command("--pot 2", input: input).stdout.lines().last_items(8)
    expect lines[0]
      == " 5     .....###~~~~              ~~~~###.....         7    11    15     0     C"
    expect lines[6] == "That cut is sure to collapse the bowl. Cut anyway? (y/n)"
  })
}

test "the hint doesn't invite a cut once every cut is fatal" with scenarios {
  with_program(() => {
    input = "cut 1 4\ncut 7-8 2\ncut 4 1\ntap 2\ncut 6-8 1\ncut 2 1\ncut 5 1\ncut 7-8 1\n"
      + "tap 4\ncut 5 3\ncut 7 1\nhint\n"
    lines = run_command("--pot 38 --easy", input: input).stdout.lines().last_items(2)
    expect lines[0] == "The bowl can't spare another layer, so it's time to pass."
  })
}

test "a journeyman plays like neither of the other two" with scenarios {
  with_program(() => {
    expect run_command("--pot 7 --medium", input: "tap 4\n").stdout.contains("computer taps ring 4")
  })
}

test "only one rival can be asked for" with scenarios {
  with_program(() => {
    refused = run_command("--easy --medium")
    expect refused.exit_code == 2 and refused.stdout == "" and refused.stderr.contains("--medium")
  })
}

test "a match has 2 to 10 bowls" with scenarios {
  with_program(() => {
    for length in ["1", "11", "0", "-2", "many", ""] {
      refused = run_command("--match {length}")
      expect refused.exit_code == 2 and refused.stdout == "" and refused.stderr.contains("--match")
    }
  })
}

test "outside a match, score and next are unknown, and the help leaves them out" with scenarios {
  with_program(() => {
    lines = run_command("--pot 1", input: "score\nnext\n").stdout.lines().last_items(3)
    expect lines[..2].all(line => line == "Try cut 2-4 1, tap 5, pass, hint, look, help or quit.")
    expect not run_command("--pot 1", input: "help\n").stdout.contains("match")
  })
}
