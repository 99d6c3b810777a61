// One More Clay Ribbon. This file reads and prints lines, and is the only one that uses ports.
must not panic

import cli
import io
import random
import ./computer { Skill }
import ./game
import ./hunches
import ./session { Session }
import ./wheel

// Nothing gets around the claims on how the computer learns and chooses.
claim never uses hunches.Hunches.watch except [Session.play_for_person]
claim never uses computer.choose except [Session.play_for_computer]

// Nor does anything else make a move, or try one out on the real pot.
claim never uses game.Game.play except [Session.play_for_person, Session.play_for_computer]

// A new pot's number is short enough to type again.
const fresh_pots = 1_000_000

// Trim a bowl against the computer, without bringing it down.
data Options {
  pot: u64?,     // play pot number N, which is the same every time
  second: Bool,  // let the computer move first
  easy: Bool,    // play an apprentice, who never guesses or gambles
  medium: Bool,  // play a journeyman, who looks ahead but never gambles
} where not (easy and medium), "--medium can't be used with --easy"

Options is cli.Cli { pot as "--pot N" }

fn Options.skill(self) -> Skill {
  if @easy { :apprentice } else if @medium { :journeyman } else { :master }
}

fn play(options: Options) {
  number = options.pot else u64(Random.below(fresh_pots))
  var rng = random.new(number)
  game = wheel.new_game(edit rng, if options.second { :computer } else { :person })
  Console.print("One More Clay Ribbon, pot {number}")

  var session = Session(game, options.skill())
  var input = io.stdin()
  loop {
    for line in session.take_output() { Console.print(line) }
    if session.is_over() { return }
    match input.read_line() {
      some(line) => session.answer(line.utf8_lossy())
      none => session.quit()
    }
  }
}

fn main() -> u8 {
  options = cli.read<Options>("ribbon") catch e { return cli.report(e) }
  play(options) catch e { return io.report(2, "ribbon: {e}") }
  0
}
