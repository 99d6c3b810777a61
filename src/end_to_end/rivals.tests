// How each of the three rivals plays.
import server/scenarios { run_command }
import ../main { sentences, with_program }

test "an apprentice grabs the biggest safe ribbon, where a master looks ahead" with scenarios {
  with_program(() => {
    expect run_command("--pot 7 --easy", input: "tap 4\n").stdout.contains("a ribbon of 6.")
    expect run_command("--pot 7", input: "tap 4\n").stdout.contains("a ribbon of 4.")
  })
}

test "a journeyman plays like neither of the other two" with scenarios {
  with_program(() => {
    expect run_command("--pot 7 --medium", input: "tap 4\n").stdout.contains("computer taps ring 4")
  })
}

test "the master takes the last layer when that wins" with scenarios {
  set_time_limit(120s)
  with_program(() => {
    input = "cut 1-2 3\ncut 7-8 3\ncut 8 2\ncut 1 2\ntap 6\ncut 6 4\ncut 5 1\ntap 2\ncut 2 4\n"
      + "cut 8 3\ncut 4-5 1\ntap 4\ncut 6 1\ncut 4 2\ntap 5\npass\n"
    lines = sentences(run_command("--pot 198", input: input).stdout).lines().last_items(8)
    expect lines[0] == "The computer shaves 1 layer off ring 7: a ribbon of 1."
    expect lines[7] == "The bowl goes to the kiln. The computer wins by 1."
  })
}

test "the journeyman takes the last layer when that wins" with scenarios {
  with_program(() => {
    input = "cut 1-2 2\ncut 7-8 2\ncut 6-8 1\ntap 2\ncut 8 3\ncut 6 2\ncut 4 2\ncut 6-7 1\n"
      + "tap 4\ncut 4-6 1\ntap 5\ncut 5 2\npass\n"
    played = run_command("--pot 233 --medium --second", input: input)
    lines = sentences(played.stdout).lines().last_items(8)
    expect lines[0] == "The computer shaves 1 layer off ring 7: a ribbon of 1."
    expect lines[7] == "The bowl goes to the kiln. The computer wins by 2."
  })
}

test "the master doesn't gamble while it's level" with scenarios {
  with_program(() => {
    expect run_command("--pot 158 --second").stdout.lines()[8]
      == "The computer shaves 1 layer off rings 2-4: a ribbon of 3."
  })
}

test "the master doesn't gamble while it's ahead" with scenarios {
  with_program(() => {
    lines =
      sentences(run_command("--pot 506", input: "tap 7\ntap 6\n").stdout).lines().last_items(4)
    expect lines[0] == "The computer shaves 3 layers off rings 7-8: a ribbon of 6."
    expect lines[1..3] == ["Clay: you 0 + computer 11 + bowl 81 = 92.", "Your move?"]
  })
}
