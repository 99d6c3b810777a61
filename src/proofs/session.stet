part of session

// The reply to a line that doesn't spend the turn. Only `answer`'s claim uses this. It's given
// nothing but the person's view, so no hint, warning or refusal can tell them more than they know.
spec fn free_reply(view: View, gamble: Cut?, line: Str) -> List<Text> {
  command = commands.parse(line) catch mistake { return [mistake.message] }
  match command {
    :play(:cut(cut)) if is_risky(view, cut) => [wording.warning(view.risk(cut))]
    :play(move) if view.board.refusal(move) is some(reason) => [wording.refusal(reason)]
    :look => turn_screen(view)
    :hint => [wording.hint(view)]
    :help => [wording.help]
    :quit => [wording.farewell(view.board)]
    :yes if gamble is some(cut) and view.board.refusal(:cut(cut)) is some(reason) => [
      wording.refusal(reason),
    ]
    :no if gamble is not none => [wording.second_thoughts(view.board)]
    else => [commands.Mistake.unknown.message]
  }
}
