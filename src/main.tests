// Helpers for the tests in end_to_end/, which run the real main on a simulated machine.
import server/scenarios { run_command }

pub const caution =
  "The computer has tapped a ring that this could break, so the odds may be worse.\n"

pub fn with_program(scene: fn()) { scenarios.run(main, autostart: false, scene) }

// Leaves out the drawings and the empty lines.
pub fn sentences(output: Str) -> Text {
  output.lines().filter(line => not line.is_empty() and not line.starts_with(" ")).join("\n")
}

// Returns what's printed after each prompt for a move, up to the report of the next move or the
// farewell.
pub fn replies(options: Str, input: Str) -> List<Text> {
  played = run_command(options, input: input)
  expect played.exit_code == 0
  played.stdout.split_text("Your move?\n")
    .list()[1..]
    .map(rest => "{rest.cut_text("You shave ").0.cut_text("You tap ").0.cut_text("You leave ").0}")
}
