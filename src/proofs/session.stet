part of session

// The reply to a line that doesn't spend the turn. Only `answer`'s claim uses this. It's given
// nothing but the person's view, the rival that they chose, and hunches that come from what both
// potters see, so no hint, guess, warning or refusal can tell them more than they know.
spec fn free_reply(
  view: View,
  hunches: Hunches,
  skill: Skill,
  gamble: Cut?,
  line: Str,
) -> List<Text> {
  require view.is_consistent()

  command = commands.parse(line) catch mistake { return [mistake.message] }
  match command {
    :play(:cut(cut)) if is_risky(view, cut) => wording.warning(advice.warning(view, cut))
    :play(move) if view.board.refusal(move) is some(reason) => [wording.refusal(reason)]
    :look => turn_screen(view)
    :hint => [wording.hint(advice.hint(view))]
    :guess => wording.guess_reply(advice.guesses(view, hunches, skill))
    :help => [wording.help]
    :quit => [wording.farewell(view.board)]
    :yes if gamble is some(cut) and view.board.refusal(:cut(cut)) is some(reason) => [
      wording.refusal(reason),
    ]
    :no if gamble is not none => [wording.second_thoughts(view.board)]
    else => [commands.Mistake.unknown.message]
  }
}

// A claim can't edit a value, so this and `noted` return what an edit would leave.
fn played(game: Game, move: Move) -> Game {
  var next = copy game
  next.play(move) catch _ {}
  next
}

fn noted(hunches: Hunches, board: Board, move: Move) -> Hunches {
  var next = copy hunches
  next.watch(board, move)
  next
}

pub spec fn Session.awaits_person(self) -> Bool { @game.board.turn is :person and not @is_over() }

// The move that a line asks for.
spec fn typed_move(line: Str, gamble: Cut?) -> Move? {
  command = commands.parse(line) catch _ { return none }
  match command {
    :play(move) => move
    :yes if gamble is some(cut) => :cut(cut)
    else => none
  }
}

// Whether the computer has made any move that was due, from its own view and hunches. While the
// game is on, the person has been told that move and shown their own view, and nothing more.
spec fn Session.has_gone_on_from(
  self,
  game: Game,
  hunches: Hunches,
  skill: Skill,
  said: [Text],
) -> Bool {
  if not identical(@hunches, hunches) or @skill != skill { return false }
  if game.board.is_over() { return @game == game }
  if game.board.turn is :person {
    return @game == game and @output == said + turn_screen(game.view(:person))
  }

  move = computer.choose(game.view(:computer), hunches, skill)
  @game == played(game, move)
    and (@game.board.is_over()
      or @output == said + [wording.computers_move(move)] + turn_screen(@game.view(:person)))
}

// Whether just this has happened since `before`: the person's move, which the computer watched on
// the board that both see, and the computer's answer.
spec fn Session.is_round_after(self, before: Session, move: Move) -> Bool {
  game = played(before.game, move)
  @has_gone_on_from(
    game,
    noted(before.hunches, before.game.board, move),
    before.skill,
    before.output + [wording.your_move(move, game.view(:person))],
  )
}

pub spec fn Session.unprinted(self) -> [Text] { @output }

pub spec fn Session.once_printed(self) -> Session { Session { ..self, output: [] } }
