part of matches

spec fn pot_number(first_pot: u64, bowls_before: Int) -> Int {
  number = first_pot + bowls_before
  if number > u64.max_value() { number - u64.max_value() - 1 } else { number }
}

spec fn Match.is_between_bowls(self) -> Bool { @session is none and not @is_over() }

// The start of the single game that a bowl has to equal. It's given nothing of earlier bowls but
// their number.
fn single_game(first_pot: u64, first_starter: Potter, skill: Skill, bowls_before: Size) -> Session {
  starter = if bowls_before % 2 == 1 { first_starter.rival() } else { first_starter }
  Session(wheel.numbered_game(first_pot +% u64(bowls_before), starter), skill)
}

// A claim can't edit a value, so this and `interrupted` return what an edit would leave.
fn answered(session: Session, line: Str) -> Session {
  proved require session.awaits_person()

  var next = copy session
  next.answer(line)
  next
}

fn interrupted(session: Session, reply: [Text]) -> Session {
  var next = copy session
  next.interrupt(reply)
  next
}

spec fn Match.has_terms_of(self, other: Match) -> Bool {
  @first_pot == other.first_pot
    and @first_starter == other.first_starter
    and @skill == other.skill
    and @card.length == other.card.length
}

// What the match itself says after a bowl's lines. The winner that it names is the card's.
spec fn Match.closing_lines(self) -> [Text] {
  if @session is not none { return [] }
  if @has_quit { return [wording.match_farewell] }
  match @card.outcome() {
    some(outcome) => [""] + wording.card_lines(@card) + [wording.match_verdict(outcome)]
    none => [""] + wording.card_lines(@card) + [wording.next_prompt(@card)]
  }
}

// Whether the match has gone on from `before` just as the single game `single` stands. The game's
// lines come next after `said`, and it's added to the card just if it's finished.
spec fn Match.has_followed(self, before: Match, single: Session, said: [Text]) -> Bool {
  board = single.board()
  @has_terms_of(before)
    and @output == said + single.unprinted() + @closing_lines()
    and @has_quit == (single.is_over() and not board.is_over())
    and identical(@session, if single.is_over() { none } else { some(single.once_printed()) })
    and if board.is_over() {
      @card.bowls == before.card.bowls + [Bowl { pot: before.pot(), board }]
    } else {
      @card.bowls == before.card.bowls
    }
}

// This repeats the cases of `answer_during_bowl`, since it's what that code is checked against.
spec fn Match.has_answered_during_bowl(self, before: Match, session: Session, line: Str) -> Bool {
  require session.awaits_person()

  single = match commands.parse_for_match(line) {
    :score => interrupted(session, wording.card_lines(before.card))
    :next => interrupted(session, [wording.finish_first])
    :help => interrupted(session, [wording.help, wording.match_help])
    :quit | :other => answered(session, line)
  }

  @has_followed(before, single, before.output)
}

spec fn Match.has_answered_between_bowls(self, before: Match, line: Str) -> Bool {
  if commands.parse_for_match(line) is :next {
    if single_game(@first_pot, @first_starter, @skill, before.card.bowls.size) returns single {
      @has_started(before, single)
    }
  } else {
    @has_started_nothing(before, line)
  }
}

spec fn Match.has_started(self, before: Match, single: Session) -> Bool {
  @has_followed(before, single, before.output + ["", wording.bowl_title(before.card, before.pot())])
}

spec fn Match.has_started_nothing(self, before: Match, line: Str) -> Bool {
  @has_terms_of(before)
    and @card == before.card
    and @session is none
    and @has_quit == (commands.parse_for_match(line) is :quit)
}
