// This compares two sessions, which may differ in all that the person shouldn't know: the
// spots that they haven't tapped, what the computer's taps found, and its hunches.
part of session

spec fn look_alike(a: Session, b: Session) -> Bool {
  a.game.view(:person) == b.game.view(:person)
    and a.gamble == b.gamble
    and a.has_quit == b.has_quit
    and a.output == b.output
}

// Nothing can be learned for free, from a hint, a warning, a refusal or any other line that doesn't
// spend the turn.
pub fn answers_keep_the_secret(edit a: Session, edit b: Session, line: Str) -> ProofOnly<Bool> {
  proved require look_alike(a, b)
  claim if Session.go_on never called { result }

  prove a.game.board == b.game.board
  a.answer(line)
  b.answer(line)
  proof_only(look_alike(a, b))
}
