// Lets one loop play either a single game or a match.
import ./matches { Match }
import ./session { Session }

// Either starts with its title and the opening ready to print.
pub type Conversation = single(Session) | contest(Match)

pub fn Conversation.is_over(self) -> Bool {
  match self {
    :single(session) => session.is_over()
    :contest(contest) => contest.is_over()
  }
}

pub spec fn Conversation.awaits_line(self) -> Bool {
  match self {
    :single(session) => session.awaits_person()
    :contest(contest) => not contest.is_over()
  }
}

// Returns the lines that haven't been printed yet.
pub fn Conversation.take_output(edit self) -> List<Text> {
  match edit self {
    :single(session) => session.take_output()
    :contest(contest) => contest.take_output()
  }
}

pub fn Conversation.answer(edit self, line: Str) {
  proved require @awaits_line()
  claim @is_over() or @awaits_line()

  match edit self {
    :single(session) => session.answer(line)
    :contest(contest) => contest.answer(line)
  }
}

pub fn Conversation.quit(edit self) {
  match edit self {
    :single(session) => session.quit()
    :contest(contest) => contest.quit()
  }
}
