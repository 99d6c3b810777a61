// The conversation of a match. Each bowl is a Session of its own, just as a single game is.
import ./card { Bowl, Card, Length }
import ./commands
import ./computer { Skill }
import ./game { Board, Potter }
import ./session { Session }
import ./wheel
import ./wording

pub type Match {
  first_pot: u64,
  first_starter: Potter,
  skill: Skill,
  card: Card,
  session: Session? = none,  // The bowl that's on the wheel. There's none between bowls.
  has_quit: Bool = false,
  output: List<Text> = [],
}

pub fn Match.new(length: Length, first_pot: u64, first_starter: Potter, skill: Skill) -> Match {
  var contest = Match { first_pot, first_starter, skill, card: Card(length) }
  contest.say(wording.match_title(length, first_pot))
  contest.output += wording.opening
  contest.start_bowl()
  contest
}

pub fn Match.is_over(self) -> Bool { @has_quit or @card.outcome() is not none }

// Returns the lines that haven't been printed yet.
pub fn Match.take_output(edit self) -> List<Text> { replace(edit @output, []) }

pub fn Match.answer(edit self, line: Str) {
  match @session.take() {
    some(session) => @answer_during_bowl(session, line)
    none => @answer_between_bowls(line)
  }
}

pub fn Match.quit(edit self) {
  if edit @session is some(session) {
    session.quit()
    @output += session.take_output()
  }

  @session = none
  @has_quit = true
  @say(wording.match_farewell)
}

fn Match.say(edit self, line: Str) { @output.push(line) }

// These are for the first bowl that isn't on the card yet.
fn Match.pot(self) -> u64 { @first_pot +% u64(@card.bowls.size) }

fn Match.starter(self) -> Potter {
  if @card.bowls.size % 2 == 0 { @first_starter } else { @first_starter.rival() }
}

fn Match.start_bowl(edit self) {
  @carry_on(Session(wheel.numbered_game(@pot(), @starter()), @skill))
}

fn Match.answer_during_bowl(edit self, take session: Session, line: Str) {
  match commands.parse_for_match(line) {
    :score => session.interrupt(wording.card_lines(@card))
    :next => session.interrupt([wording.finish_first])
    :help | :quit | :other => session.answer(line)
  }

  @carry_on(session)
  if commands.asks_for_help(line) { @say(wording.match_help) }
}

fn Match.answer_between_bowls(edit self, line: Str) {
  match commands.parse_for_match(line) {
    :next => {
      @output += ["", wording.bowl_title(@card, @pot())]
      return @start_bowl()
    }
    :quit => return @quit()
    :score => @output += wording.card_lines(@card)
    :help => @output += [wording.help, wording.match_help]
    :other => {}
  }

  @say(wording.next_prompt(@card))
}

// Passes on what the bowl's session has said, and keeps it only if that bowl is still on.
fn Match.carry_on(edit self, take session: Session) {
  @output += session.take_output()
  if session.board().is_over() {
    @finish_bowl(session.board())
  } else if session.is_over() {
    @quit()
  } else {
    @session = session
  }
}

fn Match.finish_bowl(edit self, board: Board) {
  @card.record(Bowl { pot: @pot(), board })
  @say("")
  @output += wording.card_lines(@card)
  match @card.outcome() {
    some(outcome) => @say(wording.match_verdict(outcome))
    none => @say(wording.next_prompt(@card))
  }
}
