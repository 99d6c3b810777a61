// Whole games, compared byte for byte. Each file in transcripts/ is what the program prints for
// its test's options and input.
import server/scenarios { CommandResult, run_command }
import ../main { with_program }

const transcripts = embed "transcripts/"

fn expect_transcript(name: Str, options: Str, input: Str) {
  (_, bytes) = transcripts.first_where(file => file.0 == name) else panic("no such transcript")
  with_program(() => {
    expect run_command(options, input: input) == CommandResult { stdout: bytes.utf8_lossy() }
  })
}

test "each mistake gets its own reply, and nothing is read after a quit" with scenarios {
  input = "cut\ncut 2 4 1\ntap\ntap 9\ncut 0 1\ncut 1-4 1\ncut 1 0\ncut 1 24\ncut 1 23\nscore\n"
    + "next\nn\nt 2\ntap 2\n  C 8-7\t1 \nq\ntap 3\n"
  expect_transcript("mistakes.txt", "--pot 7 --easy", input)
}

test "a game passes through each kind of hint" with scenarios {
  input = "hint\ncut 1 4\ncut 7-8 2\ncut 4 1\nhint\ntap 2\ncut 6-8 1\ncut 2 1\ncut 5 1\n"
    + "cut 7-8 1\ntap 4\ncut 5 3\ncut 7 1\nhint\npass\n"
  expect_transcript("hints.txt", "--pot 38 --easy", input)
}

test "lines may end with CR LF, and the last needs no end" with scenarios {
  input = "cut 1 1\r\ncut 8 14\r\nno\r\nl\r\n\r\ncut 8 14\r\ncut 6-8 8\r\nYES"
  expect_transcript("line_ends.txt", "--pot 7 --easy", input)
}

test "a close game against the journeyman goes to the kiln" with scenarios {
  set_time_limit(120s)
  input = "cut 1 6\ncut 3-5 2\ncut 5-6 1\ncut 6-8 1\ncut 2 2\ncut 8 2\ncut 5 1\ncut 6 1\n"
    + "cut 6-8 1\ncut 8 1\ncut 8 1\ncut 5 1\ncut 7 1\ncut 8 1\ntap 4\ncut 6 1\ncut 6-8 2\nn\n"
    + "look\np\n"
  expect_transcript("journeyman.txt", "--pot 1 --medium", input)
}

test "each potter collapses a bowl of a match" with scenarios {
  set_time_limit(120s)
  input = "cut 1 4\nnext\ncut 6-8 8\ny\n"
  expect_transcript("two_collapses.txt", "--match 2 --pot 41", input)
}

test "help drops a risky cut, and a match is left between bowls" with scenarios {
  set_time_limit(120s)
  input = "cut 6-8 8\nhelp\ny\ncut 6-8 8\ny\nhint\nhelp me\n Q \nnext\n"
  expect_transcript("quit_between_bowls.txt", "--match 3 --pot 7 --medium", input)
}

test "a match is left while a risky cut is waiting" with scenarios {
  set_time_limit(120s)
  input = "cut 6-8 8\nquit\ny\n"
  expect_transcript("quit_after_warning.txt", "--match 2 --pot 8 --second", input)
}
