// The options, and the ways that the program can end.
import server/scenarios { run_command, start_command }
import ../main { with_program }

test "the number that's printed plays the same pot again" with scenarios {
  with_program(() => {
    first = run_command("", input: "quit\n")
    number = first.stdout.lines()[0].trim_prefix("One More Clay Ribbon, pot ")
    expect run_command("--pot {number}", input: "quit\n") == first
  })
}

test "the number that's printed plays the same match again" with scenarios {
  with_program(() => {
    first = run_command("--match 2 --easy", input: "pass\npass\nnext\n")
    number = first.stdout.lines()[0].trim_prefix("One More Clay Ribbon, bowl 1 of 2, pot ")
    expect run_command("--match 2 --easy --pot {number}", input: "pass\npass\nnext\n") == first
  })
}

test "the computer moves first only if it's asked to" with scenarios {
  with_program(() => {
    expect not run_command("--pot 1").stdout.contains("\nThe computer ")
    expect run_command("--pot 1 --second").stdout.contains("\nThe computer ")
  })
}

test "only one rival can be asked for" with scenarios {
  with_program(() => {
    refused = run_command("--easy --medium")
    expect refused.exit_code == 2 and refused.stdout == "" and refused.stderr.contains("--medium")
  })
}

test "a match has 2 to 10 bowls" with scenarios {
  with_program(() => {
    for length in ["1", "11", "0", "-2", "many", ""] {
      refused = run_command("--match {length}")
      expect refused.exit_code == 2 and refused.stdout == "" and refused.stderr.contains("--match")
    }
  })
}

test "a wrong option exits with 2" with scenarios {
  with_program(() => {
    refused = run_command("--pot clay")
    expect refused.exit_code == 2 and refused.stdout == "" and refused.stderr.contains("--pot")
    expect run_command("--help").stdout.contains("usage")
  })
}

test "the end of the input quits the game" with scenarios {
  with_program(() => {
    ended = run_command("--pot 1", input: "")
    expect ended.exit_code == 0 and ended.stdout.contains("You leave the bowl on the wheel.")
  })
}

test "a reader that goes away ends the program with 141" with scenarios {
  with_program(() => {
    process = start_command("")
    process.close_output()
    expect process.wait_for_exit(1m) == 141
  })
}
