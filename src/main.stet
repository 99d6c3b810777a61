// One More Clay Ribbon. This file reads and prints lines, and is the only one that uses ports.
must not panic

import cli
import io
import ./card
import ./computer { Skill }
import ./conversation { Conversation }
import ./game { Potter }
import ./hunches
import ./matches { Match }
import ./session { Session }

// Nothing gets around the claims on how the computer learns and chooses.
claim never uses hunches.Hunches.watch except [Session.play_for_person]
claim never uses computer.choose except [Session.play_for_computer]

// Nor does anything else make a move, or try one out on the real pot.
claim never uses game.Game.play except [Session.play_for_person, Session.play_for_computer]

// A new pot's number is short enough to type again.
const fresh_pots = 1_000_000

// Trim a bowl against the computer, without bringing it down.
data Options {
  pot: u64?,            // play pot number N, which is the same every time
  second: Bool,         // let the computer move first
  easy: Bool,           // play an apprentice, who never guesses or gambles
  medium: Bool,         // play a journeyman, who looks ahead but never gambles
  bowls: card.Length?,  // play a match of up to N bowls, from 2 to 10
} where not (easy and medium), "--medium can't be used with --easy"

Options is cli.Cli { pot as "--pot N", bowls as "--match N" }

fn Options.skill(self) -> Skill {
  if @easy { :apprentice } else if @medium { :journeyman } else { :master }
}

fn Options.conversation(self) -> Conversation {
  number = @pot else u64(Random.below(fresh_pots))
  first: Potter = if @second { :computer } else { :person }
  match @bowls {
    some(length) => :contest(Match(length, number, first, @skill()))
    none => :single(Session.standalone(number, first, @skill()))
  }
}

fn play(options: Options) {
  var conversation = options.conversation(), input = io.stdin()
  loop {
    invariant conversation.is_over() or conversation.awaits_line()

    for line in conversation.take_output() { Console.print(line) }
    if conversation.is_over() { return }
    match input.read_line() {
      some(line) => conversation.answer(line.utf8_lossy())
      none => conversation.quit()
    }
  }
}

fn main() -> u8 {
  options = cli.read<Options>("ribbon") catch e { return cli.report(e) }
  play(options) catch e { return io.report(2, "ribbon: {e}") }
  0
}
