import ./game { Potter }
import ./habits
import ./notebook { Notebook }
import ./samples { LayoutNumber, NotedGame, Step, cut_move, game_after }
import ./view { Risk }

fn session_after(lines: [Str], game: Game, skill: Skill = :master) -> Session {
  var session = Session(game, skill)
  for line in lines { session.answer(line) }
  session
}

// Returns what's printed in answer to the last of the lines.
fn reply(lines: [Str], game: Game, skill: Skill = :master) -> List<Text> {
  last = lines.size - 1
  var session = session_after(lines[..last], game, skill)
  _ = session.take_output()
  session.answer(lines[last])
  session.take_output()
}

// Moves

test "a move is reported, and answered by the computer" {
  lines = reply(["cut 1-3 1"], game_after([]))
  expect lines[0] == "You shave 1 layer off rings 1-3: a ribbon of 3."
  expect lines[1].starts_with("The computer ")
  expect lines.last() == "Your move?"
}

test "a tap says what it found" {
  expect reply(["tap 3"], game_after([]))[0]
    == "You tap ring 3. A dull thud: 3 of its layers are soft."
  expect reply(["tap 2"], game_after([]))[0]
    == "You tap ring 2. A clear note: it's firm right through."
}

test "I'm told where the computer tapped, and no more" {
  expect reply(["tap 5"], game_after([]))[1..3] == ["The computer taps ring 3, and listens.", ""]
}

// Lines that cost no turn

test "a mistake costs no turn, and tells the computer nothing" {
  game = game_after([:tap(2), :tap(3)])
  var session = Session(game, :master)
  _ = session.take_output()
  session.answer(each("dance", "cut 1 4", "tap 3", "yes"))
  expect session.take_output().size == 1
  expect session.game == game and session.hunches == Hunches()
}

test "help, a hint, a guess, a look and a warning cost no turn, and tell the computer nothing" {
  line = each("help", "hint", "guess", "look", "", "cut 5 2")
  session = session_after([line], game_after([]))
  expect session.game == game_after([]) and session.hunches == Hunches()
}

test "a line that costs no turn leaves me facing the same rival" {
  skill = each(Skill.all)
  lines: List<Str> = ["help", "hint", "guess", "look", "", "dance", "cut 1 4", "y", "cut 5 2", "n"]
  var session = Session(game_after([]), skill)
  for line in lines {
    session.answer(line)
    expect session.skill == skill
  }
}

test "help prints the rules, and a look or a blank line draws the bowl again" {
  game = game_after([cut_move(0, 0, 1), :pass])
  expect reply(["help"], game) == [wording.help]

  lines = reply([each("look", "")], game)
  expect lines[1..10] == profile.in_play(game.view(:person))
  expect lines[10..]
    == ["Clay: you 1 + computer 0 + bowl 82 = 83.", "Your move? A pass now finishes the bowl."]
}

// Hints

test "a hint names the biggest safe cut" {
  expect reply(["hint"], game_after([:tap(3), :pass]))
    == ["Your biggest safe ribbon is 6, by: cut 4-6 2"]
}

test "a hint says so if no cut is safe" {
  game = Game(pot.Wall { rings: [1, 1, 4, 2, 6, 3, 6, 7] }, samples.sample_layout, :person)
  expect reply(["hint"], game) == ["No cut is sure to be safe. Tap, pass or take a chance."]
}

test "a hint says so if every cut is fatal" {
  game = Game(pot.Wall { rings: [1, 1, 4, 2, 6, 3, 6, 5] }, samples.sample_layout, :person)
  expect reply(["hint"], game) == ["The bowl can't spare another layer, so it's time to pass."]
}

// Both potters take every safe cut before they tap, which leads to each kind of hint.
test "each hint follows from my taps and from the loads that stood" (
  number: LayoutNumber,
  first: Potter,
) {
  set_time_limit(120s)
  var noted = NotedGame(number, :person, first)
  while not noted.game.board.is_over() {
    mover = noted.game.board.turn
    if mover is :person { noted.notebook.expect_hint(reply(["hint"], noted.game)[0]) }

    view = noted.game.view(mover)
    safe_cut = habits.biggest_safe_cut(view)
    noted.play(if safe_cut is some(cut) { :cut(cut) } else { habits.careful_move(view) })
  }
}

// Risky cuts

fn due_warning(board: Board, notebook: Notebook, cut: Cut) -> List<Text> {
  possible = notebook.layouts.size
  fatal = possible - notebook.after(cut).layouts.size
  odds = wording.odds(Risk { fatal, possible })
  could_break_tapped = any ring in 0..8 {
    board.has_tapped(:computer, ring) and notebook.could_break(cut, ring)
  }

  if fatal == possible or not could_break_tapped { return [odds] }
  ["The computer has tapped a ring that this could break, so the odds may be worse.", odds]
}

// Types the cut, and checks any warning. It goes ahead if the bowl will stand, to make games long.
fn try_cut(edit session: Session, notebook: Notebook, cut: Cut, layout: Layout) {
  wall = session.game.board.wall
  session.answer(commands.spell(cut))
  if wall.trimmed(cut) is none {
    expect session.output == [wording.refusal(:cuts_through)]
  } else if notebook.is_safe(cut) {
    expect session.output[0].starts_with("You shave ")
  } else {
    expect session.output == due_warning(session.game.board, notebook, cut)
    session.answer(if wall.survives(cut, layout) { "y" } else { "n" })
  }
}

// Reads what was just printed as a careful player would, noting each cut and checking the drawing.
fn read_along(edit session: Session, edit notebook: Notebook) {
  lines = session.take_output()
  for at, line in lines {
    match line.replace("The computer shaves", "You shave").words().list() {
      ["You", "shave", depth, _, "off", _, run, ..] => {
        :play(:cut(cut)) = commands.parse("cut {run.trim_suffix(":")} {depth}") else panic("a cut")
        notebook = notebook.after(cut)
      }
      ["thick", "load", "holds", "safe", "taps"] => notebook.expect_drawn(lines[at + 1..at + 9])
      else => {}
    }
  }
}

test "a risky cut gets the same odds whether or not it would break the pot" {
  expect reply([each("cut 4 2", "cut 5 2")], game_after([]))
    == ["The wall trembles: 1 chance in 7 of a collapse. Cut anyway? (y/n)"]
  expect reply(["cut 8 17"], game_after([]))
    == ["That cut is sure to collapse the bowl. Cut anyway? (y/n)"]
}

test "my own taps settle the odds on a cut" {
  game = game_after([:tap(4), :pass])
  expect reply(["cut 5 2"], game) == ["That cut is sure to collapse the bowl. Cut anyway? (y/n)"]
  expect reply(["cut 4 2"], game)[0] == "You shave 2 layers off ring 4: a ribbon of 2."
}

test "a risky cut is made only if the very next line says yes" {
  expect reply(["cut 5 2", "y"], game_after([])).last()
    == "You collapsed the bowl, so the computer wins."
  expect reply(["cut 5 2", "n"], game_after([])) == ["You lift the tool. Your move?"]
  expect reply(["cut 5 2", each("n", "", "look", "guess", "dance"), "y"], game_after([]))
    == [commands.Mistake.unknown.message]
}

test "any other line after a warning is read as usual" {
  line = each("hint", "guess", "dance", "cut 4 2", "pass", "quit")
  game = game_after([:tap(1), :pass])
  expect reply(["cut 5 2", line], game) == reply([line], game)
}

test "a yes after two warnings makes just the second cut" {
  expect reply(["cut 4 2", "cut 5 2", "y"], game_after([]))[0]
    == "You shave 2 layers off ring 5: a ribbon of 2."
}

test "each drawing and warning follows from my taps and the cuts that were announced" (
  number: LayoutNumber,
  steps: List<Step>,
  first: Potter,
) {
  layout = pot.all_layouts[number]
  var session = Session(game_after([], layout, first), :apprentice)
  var notebook = Notebook(samples.sample_wall)
  read_along(edit session, edit notebook)
  for step in steps {
    if session.is_over() { break }
    match step.move() {
      :cut(cut) => try_cut(edit session, notebook, cut, layout)
      :tap(ring) => {
        session.answer("tap {ring + 1}")
        notebook.hear(ring, layout[ring])
      }
      :pass => session.answer("pass")
    }

    read_along(edit session, edit notebook)
  }
}

test "wherever the computer has tapped, I'm cautioned just when such a ring could break" (
  number: LayoutNumber,
  steps: List<Step>,
  tries: [Step; 20],
) {
  (game, notebook) = samples.game_and_notebook(number, steps, :person)
  if game.board.turn is :computer { return }

  for step in tries {
    :cut(cut) = step.move() else continue
    if game.board.wall.trimmed(cut) is none or notebook.is_safe(cut) { continue }
    expect reply([commands.spell(cut)], game) == due_warning(game.board, notebook, cut)
  }
}

// The guess command

test "a guess leaves out a tap of the computer's whose answer I don't know" {
  ring = each(3, 4)
  expect reply(["guess"], game_after([:pass, :tap(ring)])) == [
    "How likely each ring is to be soft, as the computer reads your play:",
    "1: 0%  2: 43%  3: 43%  4: 43%  5: 43%  6: 43%  7: 43%  8: 43%",
    "This leaves out what the computer heard in ring {ring + 1}.",
  ]
}

test "a guess counts the computer's tap of a ring that I've tapped too" {
  expect reply(["guess"], game_after([:tap(4), :tap(4)]))[1]
    == "1: 0%  2: 33%  3: 33%  4: 33%  5: 100%  6: 33%  7: 33%  8: 33%"
  expect reply(["guess"], game_after([:tap(3), :tap(3)]))[1]
    == "1: 0%  2: 50%  3: 50%  4: 0%  5: 50%  6: 50%  7: 50%  8: 50%"
}

test "a guess counts the computer's taps of rings that I've worked out" {
  // I've found all three spots, so the computer's rings have to be firm.
  game = game_after([:tap(2), :tap(1), :tap(4), :tap(3), :tap(6), :tap(5)])
  expect reply(["guess"], game)[1] == "1: 0%  2: 0%  3: 75%  4: 0%  5: 75%  6: 0%  7: 75%  8: 75%"
}

test "a guess names just those of the computer's taps whose answer I can't work out" (
  number: LayoutNumber,
  steps: List<Step>,
) {
  (game, notebook) = samples.game_and_notebook(number, steps, :person)
  if game.board.turn is :computer { return }

  var names = List<Text>()
  for ring in 0..8 {
    if game.board.has_tapped(:computer, ring) and not notebook.is_sure_of(ring) {
      names.push("{ring + 1}")
    }
  }

  expect reply(["guess"], game)[2..].join("\n") == match names {
    [] => ""
    [name] => "This leaves out what the computer heard in ring {name}."
    else => "This leaves out what the computer heard in rings {names.join(", ")}."
  }
}

test "a guess says that bluffing is wasted just when I face the apprentice" (
  number: LayoutNumber,
  steps: List<Step>,
) {
  game = samples.game_in_progress(number, steps)
  if game.board.turn is :computer { return }

  wasted = "The apprentice doesn't play by these guesses, so bluffing it is wasted."
  for skill in Skill.all {
    var lines = reply(["guess"], game, skill)
    if skill is :apprentice { expect lines.pop() == wasted }
    expect lines == reply(["guess"], game) and not lines.has(wasted)
  }
}

// Who knows what

test "moving the spots that nobody tapped changes nothing that's printed" {
  set_time_limit(120s)
  lines: List<Str> = ["tap 3", "hint", "cut 1 2", "cut 7 3", "n", "cut 1 1", "guess"]
  real = session_after(lines, game_after([]))
  expect not real.is_over()

  lookalikes = pot.all_layouts.filter(
    layout => Potter.all.all(potter => real.game.view(potter).allows(layout))
  )
  expect lookalikes.size > 2
  for layout in [lookalikes[0], lookalikes[lookalikes.size - 1]] {
    expect session_after(lines, game_after([], layout)).output == real.output
  }
}

test "what the computer's taps found shows in no drawing, hint, guess or warning" {
  line = each("look", "hint", "guess", "cut 4 2", "cut 5 2", "quit")
  computers_taps: List<Move> = [:pass, :tap(3), :pass, :tap(4)]
  expect reply([line], game_after(computers_taps, [0, 0, 3, 0, 4, 0, 2, 0]))
    == reply([line], game_after(computers_taps, [0, 2, 0, 4, 0, 3, 0, 0]))
}

test "what my tap found changes neither the computer's hunches nor its moves" {
  lines: List<Str> = ["tap 5", "cut 1 1"]
  soft = session_after(lines, game_after([], [0, 0, 3, 0, 4, 0, 2, 0]))
  firm = session_after(lines, game_after([], [0, 0, 3, 4, 0, 0, 2, 0]))
  expect soft.hunches == firm.hunches and soft.game.board == firm.game.board
}

test "the computer watches the person's cuts" {
  session = session_after(["tap 5", "cut 1 1"], game_after([]))
  view = game_after([]).view(:computer)
  expect session.hunches.guess(view, 4) > Hunches().guess(view, 4) + 0.01
}

test "the computer plays by what it makes of my cuts" {
  game = game_after([:tap(4), :tap(2), cut_move(0, 0, 1)])
  var hunches = Hunches()
  hunches.watch(game_after([]).board, :tap(4))
  hunches.watch(game_after([:tap(4), :tap(2)]).board, cut_move(0, 0, 1))
  informed = computer.choose(game.view(:computer), hunches, :master)
  expect informed != computer.choose(game.view(:computer), Hunches(), :master)
  expect session_after(["tap 5", "cut 1 1"], game_after([])).game
    == game_after([:tap(4), :tap(2), cut_move(0, 0, 1), informed])
}

// Endings

test "quitting names no winner, and reveals nothing" {
  expect reply(["quit"], game_after([cut_move(0, 0, 1), :tap(4)]))
    == ["You leave the bowl on the wheel. Clay: you 1 + computer 0 + bowl 82 = 83."]
}

test "a second pass brings the verdict" {
  expect reply(["pass"], game_after([cut_move(0, 0, 2), :pass])).last_items(2)
    == ["Clay: you 2 + computer 0 + bowl 81 = 83.", "The bowl goes to the kiln. You win by 2!"]
  expect reply(["pass"], game_after([:tap(1), cut_move(0, 0, 1)])).last()
    == "The bowl goes to the kiln. The computer wins by 1."
  expect reply(["pass"], game_after([:tap(1), :pass])).last()
    == "The bowl goes to the kiln. It's a draw."
}

test "the computer loses if it collapses the bowl" {
  expect session_after([], game_after([cut_move(4, 4, 2)], first: :computer)).output.last()
    == "The computer collapsed the bowl, so you win!"
}

test "a collapse is explained by what the ring held without its soft layers" {
  expect reply(["cut 5 2", "y"], game_after([]))
    .has("Ring 5 carries 26, but holds only 25. It sags, leans, and folds.")
}

test "the ending has the computer's own guesses, and folds at the highest overloaded ring" {
  game = game_after([:tap(2), :tap(6), :tap(1), :tap(3)])
  expect reply(["cut 4-6 6", "y"], game).join("\n") == """
    You shave 6 layers off rings 4-6: a ribbon of 18.

                                                      thick  load holds  soft guess
     1    ####                                ####        4     0    20     -    0%
     2   ######                              ######       6     4    30     -   40%
     3    ####~~~                          ~~~####        7    10    20     3   40%
     4     ......XXX                    XXX......         3    17    15     -    0%
     5      ......XXXXX              XXXXX......          5    20     5     4   40%
     6       ......#######        #######......           7    25    35     -   40%
     7        #############~~  ~~#############           15    32    65     2  100%
     8      ####################################         18    47    90     -   40%
    The guess is how likely the computer thought each ring was to be soft.

    Ring 4 carries 17, but holds only 15. It sags, leans, and folds.

                            %%%%
                        %%%%%%%%%%%%
     5            #####%%%%%%%%%%%%%%#####
     6             #######%%%%%%%%#######
     7        ###############%%###############
     8      ####################################

    Clay: you 18 + computer 0 + bowl 65 = 83.
    You collapsed the bowl, so the computer wins.
    """
}

test "the guesses at the end come from my cuts, even for an apprentice" {
  lines: List<Str> = ["tap 5", "cut 1 1", "cut 8 12", "y"]
  output = session_after(lines, game_after([]), :apprentice).output
  ring_5 = output.first_where(line => line.starts_with(" 5 ") and line.ends_with("%")) else ""
  expect ring_5.trim_suffix("%").words().last()?.to_int() is some(percent) and 43 < percent < 100
}
