// The examples in README.md run as they're shown.
import server/scenarios { run_command }
import ../main { with_program }

const readme_bytes: [u8] = embed "../../README.md"

// Whether README.md has just these lines, as an indented block.
fn is_shown(lines: [Str]) -> Bool {
  block = lines.map(line => if line.is_empty() { "" } else { "    {line}" }).join("\n")
  readme_bytes.utf8_lossy().contains(":\n\n{block}\n\n")
}

// Checks the last `count` lines that are printed, apart from any farewell.
fn expect_ending_shown(options: Str, input: Str, count: Size) {
  with_program(() => {
    printed = run_command(options, input: input).stdout
    expect is_shown(printed.cut_text("You leave ").0.lines().last_items(count))
  })
}

test "the short game" with scenarios {
  with_program(() => {
    // A terminal shows each line that I type after its prompt.
    var typed: List<Str> = ["tap 3", "cut 5 4", "y"], screen = List<Str>()
    printed = run_command("--pot 12 --easy", input: typed.join("\n")).stdout
    for line in printed.lines() {
      screen.push(line)
      if line == "Your move?" or line.ends_with("(y/n)") { screen.push(typed.remove(0)) }
    }

    expect is_shown(screen)
  })
}

test "the bluff" with scenarios {
  set_time_limit(120s)
  expect_ending_shown("--pot 59", "tap 2\ncut 1 1\nguess\n", 2)
}

test "the rings that guess leaves out" with scenarios {
  set_time_limit(120s)
  expect_ending_shown("--pot 3 --second", "tap 5\nguess\n", 3)
}

test "the match card" with scenarios {
  set_time_limit(120s)
  expect_ending_shown("--match 2 --pot 41", "cut 1 4\nnext\ncut 6-8 8\ny\n", 4)
}
