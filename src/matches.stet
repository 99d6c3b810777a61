// The conversation of a match. Each bowl is a Session of its own, just as a single game is.
part proofs/matches

import ./card { Bowl, Card, Length }
import ./commands
import ./computer { Skill }
import ./game { Board, Potter }
import ./session { Session }
import ./wheel
import ./wording

pub type Match {
  first_pot: u64,
  first_starter: Potter,
  skill: Skill,
  card: Card,
  session: Session? = none,  // The bowl that's on the wheel. There's none between bowls.
  has_quit: Bool = false,
  output: List<Text> = [],
}
  // A bowl on the wheel is still being played, so it can't be on the card too.
  claim if @session is some(session) { session.awaits_person() and not @is_over() }

  // The card has the pots in order, with none left out or repeated.
  claim every at, bowl in @card.bowls { bowl.pot == pot_number(@first_pot, at) }

pub fn Match.new(length: Length, first_pot: u64, first_starter: Potter, skill: Skill) -> Match {
  claim result.has_followed(
    Match { first_pot, first_starter, skill, card: Card(length) },
    single_game(first_pot, first_starter, skill, 0),
    [wording.match_title(length, first_pot)] + wording.opening,
  )

  var contest = Match { first_pot, first_starter, skill, card: Card(length) }
  contest.say(wording.match_title(length, first_pot))
  contest.output += wording.opening
  contest.start_bowl()
  contest
}

pub fn Match.is_over(self) -> Bool { @has_quit or @card.outcome() is not none }

// Returns the lines that haven't been printed yet.
pub fn Match.take_output(edit self) -> List<Text> { replace(edit @output, []) }

pub fn Match.answer(edit self, line: Str) {
  proved require not @is_over()

  spec before = old self
  claim if before.session is some(session) {
    @has_answered_during_bowl(before, session, line)
  } else {
    @has_answered_between_bowls(before, line)
  }

  match @session.take() {
    some(session) => @answer_during_bowl(session, line)
    none => @answer_between_bowls(line)
  }
}

pub fn Match.quit(edit self) {
  claim @has_quit and @card == old @card

  if edit @session is some(session) {
    session.quit()
    @output += session.take_output()
  }

  @session = none
  @has_quit = true
  @say(wording.match_farewell)
}

fn Match.say(edit self, line: Str) { @output.push(line) }

// These are for the first bowl that isn't on the card yet.
fn Match.pot(self) -> u64 { @first_pot +% u64(@card.bowls.size) }

fn Match.starter(self) -> Potter {
  if @card.bowls.size % 2 == 0 { @first_starter } else { @first_starter.rival() }
}

fn Match.start_bowl(edit self) {
  proved require @is_between_bowls()
  claim @has_followed(
    old self,
    single_game(@first_pot, @first_starter, @skill, old @card.bowls.size),
    old @output,
  )

  @carry_on(Session(wheel.numbered_game(@pot(), @starter()), @skill))
}

fn Match.answer_during_bowl(edit self, take session: Session, line: Str) {
  proved require @is_between_bowls(), session.awaits_person()
  claim @has_answered_during_bowl(old self, old session, line)

  match commands.parse_for_match(line) {
    :score => session.interrupt(wording.card_lines(@card))
    :next => session.interrupt([wording.finish_first])
    :help => session.interrupt([wording.help, wording.match_help])
    :quit | :other => session.answer(line)
  }

  @carry_on(session)
}

fn Match.answer_between_bowls(edit self, line: Str) {
  proved require @is_between_bowls()
  claim @has_answered_between_bowls(old self, line)

  match commands.parse_for_match(line) {
    :next => {
      @output += ["", wording.bowl_title(@card, @pot())]
      return @start_bowl()
    }
    :quit => return @quit()
    :score => @output += wording.card_lines(@card)
    :help => @output += [wording.help, wording.match_help]
    :other => {}
  }

  @say(wording.next_prompt(@card))
}

// Passes on what the bowl's session has said, and keeps it only if that bowl is still on.
fn Match.carry_on(edit self, take session: Session) {
  proved require @is_between_bowls(), session.is_over() or session.awaits_person()
  claim @has_followed(old self, old session, old @output)

  @output += session.take_output()
  if session.board().is_over() {
    @finish_bowl(session.board())
  } else if session.is_over() {
    @quit()
  } else {
    @session = session
  }
}

fn Match.finish_bowl(edit self, board: Board) {
  proved require @is_between_bowls(), board.is_over()

  @card.record(Bowl { pot: @pot(), board })
  @say("")
  @output += wording.card_lines(@card)
  match @card.outcome() {
    some(outcome) => @say(wording.match_verdict(outcome))
    none => @say(wording.next_prompt(@card))
  }
}
