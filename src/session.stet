// The conversation with the player: lines come in and lines go out, and no port is used.
part proofs/session

import ./advice
import ./commands
import ./computer { Skill }
import ./game { Board, Game, Move, Potter }
import ./hunches { Hunches }
import ./pot { Cut, Layout }
import ./profile
import ./view { View }
import ./wheel
import ./wording

pub type Session {
  game: Game,
  skill: Skill,
  hunches: Hunches,
  gamble: Cut? = none,  // A risky cut, which is made if the very next line says yes.
  has_quit: Bool = false,
  output: List<Text> = [],
}
  // No line changes which rival the person faces, whether or not it costs a turn.
  claim every method { @skill == old @skill }

pub fn Session.new(game: Game, skill: Skill) -> Session {
  claim result.has_gone_on_from(game, Hunches(), skill, [])
  claim result.is_over() or result.awaits_person()

  var session = Session { game, skill, hunches: Hunches() }
  session.go_on()
  session
}

// A game that isn't part of a match, and so has a title and an opening of its own.
pub fn Session.standalone(number: u64, first: Potter, skill: Skill) -> Session {
  var session = Session(wheel.numbered_game(number, first), skill)
  session.output = [wording.game_title(number)] + wording.opening + session.output
  session
}

pub fn Session.is_over(self) -> Bool { @has_quit or @game.board.is_over() }

pub fn Session.board(self) -> Board { @game.board }

// Returns the lines that haven't been printed yet.
pub fn Session.take_output(edit self) -> List<Text> { replace(edit @output, []) }

pub fn Session.answer(edit self, line: Str) {
  proved require @awaits_person()
  claim @is_over() or @awaits_person()

  // A line that spends the turn makes the move that was typed, and then the computer's own.
  claim if Session.go_on called {
    typed_move(line, old @gamble) is some(move) and @is_round_after(old self, move)
  }

  // A move that's allowed is made, unless it's a cut that now waits for a yes.
  claim if typed_move(line, old @gamble) is some(move) and (old @game.board).refusal(move) is none {
    Session.go_on called or (move is :cut(cut) and @gamble == cut)
  }

  // A cut that could collapse the bowl is made only by a yes, on the line after its warning.
  claim before Session.play_for_person(_, move) {
    if move is :cut(cut) and is_risky((old @game).view(:person), cut) {
      old @gamble == cut and commands.parse returned :yes
    }
  }

  claim if @gamble is some(cut) { Session.consider(cut: cut) called and wording.warning called }

  // A line that doesn't spend the turn changes nothing, and gives nothing away.
  claim if Session.go_on never called { @game == old @game and identical(@hunches, old @hunches) }
  claim if Session.go_on never called {
    @output
      == old @output
        + free_reply((old @game).view(:person), old @hunches, old @skill, old @gamble, line)
  }

  // Asking for a guess only prints it and drops a risky cut, so the game goes on as it would have.
  claim if commands.parse returned :guess {
    identical(self, Session { ..old self, gamble: none, output: @output })
      and @output
        == old @output
          + wording.guess_reply(advice.guesses((old @game).view(:person), old @hunches, old @skill))
  }

  gamble = @gamble.take()
  command = commands.parse(line) catch mistake {
    @say(mistake.message)
    return
  }

  match command {
    :play(:cut(cut)) => @consider(cut)
    :play(move) => @play_for_person(move)
    :look => @show_pot()
    :hint => @say(wording.hint(advice.hint(@game.view(:person))))
    :guess => @output += wording.guess_reply(advice.guesses(@game.view(:person), @hunches, @skill))
    :help => @say(wording.help)
    :quit => @quit()
    :yes if gamble is some(cut) => @play_for_person(:cut(cut))
    :no if gamble is not none => @say(wording.second_thoughts(@game.board))
    :yes | :no | :score | :next => @say(commands.Mistake.unknown.message)
  }
}

// Gives a reply to a line that wasn't for this game. Like any line but a yes, it drops a risky cut.
pub fn Session.interrupt(edit self, reply: [Text]) {
  claim identical(self, Session { ..old self, gamble: none, output: @output })
  claim @output == old @output + reply

  @gamble = none
  @output += reply
}

pub fn Session.quit(edit self) {
  @has_quit = true
  @say(wording.farewell(@game.board))
}

fn Session.say(edit self, line: Str) { @output.push(line) }

// `consider` spells this out again, so that one slip can't change both the code and its claims.
spec fn is_risky(view: View, cut: Cut) -> Bool {
  view.board.wall.trimmed(cut) is not none and not view.is_safe(cut)
}

// Asks before a cut that could lose the game, so that a slip of the finger can't.
fn Session.consider(edit self, cut: Cut) {
  proved require @awaits_person()
  claim @is_over() or @awaits_person()
  claim if Session.go_on called { @is_round_after(old self, :cut(cut)) }

  // The cut is judged, and its odds are given, by what the person knows.
  spec known = (old @game).view(:person)
  claim (Session.play_for_person never called) == is_risky(known, cut)
  claim if is_risky(known, cut) {
    @game == old @game
      and @gamble == cut
      and @output == old @output + wording.warning(advice.warning(known, cut))
  } else {
    @gamble == old @gamble
  }

  view = @game.view(:person)
  if view.board.wall.trimmed(cut) is not none and not view.is_safe(cut) {
    @gamble = cut
    @output += wording.warning(advice.warning(view, cut))
  } else {
    @play_for_person(:cut(cut))
  }
}

fn Session.play_for_person(edit self, move: Move) {
  proved require @awaits_person()
  claim @is_over() or @awaits_person()
  claim if Session.go_on called { @is_round_after(old self, move) }

  // A refused move costs no turn, and its reason comes from the board alone.
  claim (Session.go_on called) == ((old @game.board).refusal(move) is none)
  claim if (old @game.board).refusal(move) is some(reason) {
    @game == old @game and @output == old @output + [wording.refusal(reason)]
  }

  // The computer's hunches are fed each move that's made, and only what both potters see.
  claim Hunches.watch.calls.size == if (old @game.board).refusal(move) is none { 1 } else { 0 }
  claim before Hunches.watch(_, board, watched) { board == old @game.board and watched == move }

  before = @game.board
  @game.play(move) catch refusal {
    @say(wording.refusal(refusal))
    return
  }

  @hunches.watch(before, move)
  @say(wording.your_move(move, @game.view(:person)))
  @go_on()
}

fn Session.play_for_computer(edit self) {
  proved require @game.board.turn is :computer, not @game.board.is_over()

  // The computer chooses from its own view and hunches, and learns nothing from its own move.
  claim before computer.choose(view, hunches, skill) {
    view == (old @game).view(:computer) and identical(hunches, old @hunches) and skill == old @skill
  }

  claim identical(@hunches, old @hunches)

  // It makes the move that it chose, and the announcement is of that move alone.
  spec chosen = computer.choose((old @game).view(:computer), old @hunches, old @skill)
  claim @game == played(old @game, chosen)
  claim @output == old @output + [wording.computers_move(chosen)]

  // It never brings down a bowl in which it's level or ahead.
  claim if @game.board.phase is :collapsed(_, _) {
    (old @game.board).score(:computer) < (old @game.board).score(:person)
  }

  move = computer.choose(@game.view(:computer), @hunches, @skill)
  prove @game.board.refusal(move) is none  // So the panic below can't happen.
  if move is :cut(cut) {
    proof game.safe_cuts_stand(@game, :computer, cut)
  }

  @game.play(move) catch _ { panic("the computer only chooses moves that are allowed") }
  @say(wording.computers_move(move))
}

// Carries on until it's the person's turn or the game is over.
fn Session.go_on(edit self) {
  proved require not @has_quit
  claim @is_over() or @awaits_person()
  claim @has_gone_on_from(old @game, old @hunches, old @skill, old @output)

  if @game.board.turn is :computer and not @is_over() { @play_for_computer() }
  if @game.revealed() is some(layout) { @show_ending(layout) } else { @show_pot() }
}

fn Session.show_pot(edit self) {
  // All of it comes from what the person knows.
  claim @output == old @output + turn_screen(@game.view(:person))

  @output += turn_screen(@game.view(:person))
}

fn turn_screen(view: View) -> List<Text> {
  proved require view.is_consistent()

  var lines: List<Text> = [""]
  lines += profile.in_play(view)
  lines.push(wording.scores(view.board))
  lines.push(wording.prompt(view.board))
  lines
}

fn Session.show_ending(edit self, layout: Layout) {
  proved require @game.board.is_over()

  // The guesses are the computer's own.
  claim before Hunches.guess(hunches, view, _) {
    view == (old @game).view(:computer) and identical(hunches, old @hunches)
  }

  board = @game.board
  computers_view = @game.view(:computer)
  @say("")
  @output += profile.revealed(board, layout, ring => @hunches.guess(computers_view, ring))
  @say(wording.guess_legend)
  @say("")
  if board.phase is :collapsed(ring, _) {
    @say(wording.collapse(board.wall, ring, layout[ring]))
    @say("")
    @output += profile.wreck(board, ring)
    @say("")
  }

  @say(wording.scores(board))
  @say(wording.verdict(board))
}
