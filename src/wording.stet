// The sentences that the player reads.
import ./advice { Guesses, Hint, Warning }
import ./card { Bowl, Card, Length, Outcome }
import ./commands
import ./game { Board, Ending, Move, Refusal }
import ./pot { Cut, Ring, Softness, Wall }
import ./profile
import ./view { Risk, View }

const welcome = """
  Trim more clay than the computer does. Whoever collapses the bowl loses.
    cut 2-4 1   shave 1 layer off each of rings 2 to 4 (up to 3 rings, any depth)
    tap 5       spend your turn to learn whether ring 5 has a soft spot
    pass        two passes in a row finish the bowl
    help        the full rules, and the other commands
  """

pub fn game_title(pot: u64) -> Text { "One More Clay Ribbon, pot {pot}" }

// This follows the title of a game or a match.
pub const opening: List<Text> = [welcome, "", profile.legend]

pub const help = """
  You and the computer take turns at one bowl. Each layer you shave off scores 1.
  A ring carries all the clay above it, and each of its firm layers holds up 5,
  so thinning the top allows deeper cuts below. If a ring carries more than it
  holds, the bowl collapses and whoever made that cut loses.

  Three of rings 2 to 8 hide soft spots, of 2, 3 and 4 layers, which hold nothing.
  A tap tells you about one ring. Your rival sees where you tapped but not what
  you heard, and watches what you cut next. You can bluff.

    cut 2-4 1   shave 1 layer off each of rings 2 to 4 (3 rings at most)
    cut 6 2     shave 2 layers off ring 6
    tap 5       learn whether ring 5 has a soft spot
    pass        after two passes in a row, the most clay wins
    hint        name the biggest cut that you know is safe
    guess       see what the computer makes of your play
    look        draw the bowl again
    quit        leave the game
  c, t, p, l and q are short for those.

    thick       the ring's layers
    load        the clay above it
    holds       the most it can carry, with + if it may be more
    safe        the layers you can surely take from that ring alone
  {profile.legend}
  """

// In a match, this follows the help.
pub const match_help = """

  In a match, you take turns to start. Most bowls wins, and then most clay kept.
  You each keep the clay you scored from a bowl, but whoever collapses it keeps
  none. The match stops early once a lead in bowls is more than the bowls left.

    score       show the card: each finished bowl, and the totals
    next        start the next bowl, once this one is finished
  """

pub const finish_first = "Finish this bowl first."
pub const match_farewell = "You leave the match unfinished."

pub table refusal(reason: Refusal) -> Str {
  :game_over      => "The game is over."
  :cuts_through   => "That would go right through the wall. Leave at least 1 layer."
  :already_tapped => "You've already tapped that ring."
}

fn ring_noun(count: Int) -> Str {
  if count == 1 { "ring" } else { "rings" }
}

fn shaving(cut: Cut) -> Text {
  rings = "{ring_noun(cut.bottom - cut.top + 1)} {commands.spell_run(cut)}"
  "{cut.depth.with_noun("layer", "layers")} off {rings}: a ribbon of {cut.clay()}"
}

// `view` is the person's, after the move.
pub fn your_move(move: Move, view: View) -> Text {
  match move {
    :cut(cut) => "You shave {shaving(cut)}."
    :tap(ring) => match view.worst_softness(ring) {
      0 => "You tap ring {ring + 1}. A clear note: it's firm right through."
      layers => "You tap ring {ring + 1}. A dull thud: {layers} of its layers are soft."
    }
    :pass => "You pass."
  }
}

pub fn computers_move(move: Move) -> Text {
  match move {
    :cut(cut) => "The computer shaves {shaving(cut)}."
    :tap(ring) => "The computer taps ring {ring + 1}, and listens."
    :pass => "The computer passes."
  }
}

pub fn hint(advised: Hint) -> Text {
  match advised {
    :biggest_safe(cut) => "Your biggest safe ribbon is {cut.clay()}, by: {commands.spell(cut)}"
    :only_risky_cuts => "No cut is sure to be safe. Tap, pass or take a chance."
    :nothing_to_spare => "The bowl can't spare another layer, so it's time to pass."
  }
}

pub fn guess_reply(guesses: Guesses) -> List<Text> {
  var figures = List<Text>()
  for ring, guess in guesses.by_ring { figures.push("{ring + 1}: {profile.percent(guess)}") }

  var lines: List<Text> = ["How likely each ring is to be soft, as the computer reads your play:"]
  lines.push(figures.join("  "))
  if not guesses.left_out.is_empty() {
    noun = ring_noun(guesses.left_out.size)
    numbers = guesses.left_out.map(ring => "{ring + 1}").join(", ")
    lines.push("This leaves out what the computer heard in {noun} {numbers}.")
  }

  if guesses.is_bluff_wasted {
    lines.push("The apprentice doesn't play by these guesses, so bluffing it is wasted.")
  }

  lines
}

const caution = "The computer has tapped a ring that this could break, so the odds may be worse."

pub fn warning(advised: Warning) -> List<Text> {
  claim result == [odds(advised.risk)] or result == [caution, odds(advised.risk)]

  if advised.has_caution { return [caution, odds(advised.risk)] }
  [odds(advised.risk)]
}

pub fn odds(risk: Risk) -> Text {
  if risk.fatal == risk.possible {
    return "That cut is sure to collapse the bowl. Cut anyway? (y/n)"
  }

  common = risk.fatal.gcd(risk.possible)
  ratio = "{(risk.fatal / common).with_noun("chance", "chances")} in {risk.possible / common}"
  "The wall trembles: {ratio} of a collapse. Cut anyway? (y/n)"
}

pub fn scores(board: Board) -> Text {
  "Clay: you {board.score(:person)} + computer {board.score(:computer)}"
    + " + bowl {board.wall.clay()} = {board.thrown.clay()}."
}

pub fn prompt(board: Board) -> Str {
  if board.phase is :after_pass { "Your move? A pass now finishes the bowl." } else { "Your move?" }
}

pub fn second_thoughts(board: Board) -> Text { "You lift the tool. {prompt(board)}" }

pub fn farewell(board: Board) -> Text { "You leave the bowl on the wheel. {scores(board)}" }

// This follows the last profile of a bowl.
pub const guess_legend = "The guess is how likely the computer thought each ring was to be soft."

pub fn collapse(wall: Wall, ring: Ring, softness: Softness) -> Text {
  "Ring {ring + 1} carries {wall.load(ring)}, but holds only {wall.strength(ring, softness)}."
    + " It sags, leans, and folds."
}

pub fn verdict(board: Board) -> Text {
  proved require board.is_over()

  match board.ending() {
    :collapsed_by(:person) => "You collapsed the bowl, so the computer wins."
    :collapsed_by(:computer) => "The computer collapsed the bowl, so you win!"
    :won_by(:person) => "The bowl goes to the kiln. You win by {board.lead(:person)}!"
    :won_by(:computer) => "The bowl goes to the kiln. The computer wins by {board.lead(:computer)}."
    :drawn => "The bowl goes to the kiln. It's a draw."
  }
}

pub fn match_title(length: Length, pot: u64) -> Text {
  "One More Clay Ribbon, bowl 1 of {length}, pot {pot}"
}

fn next_bowl(card: Card) -> Text { "{card.bowls.size + 1} of {card.length}" }

pub fn bowl_title(card: Card, pot: u64) -> Text { "Bowl {next_bowl(card)}, pot {pot}" }

pub fn next_prompt(card: Card) -> Text { "Type next for bowl {next_bowl(card)}, or quit." }

table short_verdict(ending: Ending) -> Str {
  :collapsed_by(:person)   => "You collapsed it."
  :collapsed_by(:computer) => "The computer collapsed it."
  :won_by(:person)         => "You won."
  :won_by(:computer)       => "The computer won."
  :drawn                   => "A draw."
}

fn bowl_line(number: Int, bowl: Bowl) -> Text {
  proved require bowl.board.is_over()

  "Bowl {number}, pot {bowl.pot}: you {bowl.kept(:person)}, computer {bowl.kept(:computer)}."
    + " {short_verdict(bowl.board.ending())}"
}

fn totals(card: Card) -> Text {
  "Bowls: you {card.won(:person)}, computer {card.won(:computer)}, drawn {card.drawn()}."
    + " Kept: you {card.kept(:person)}, computer {card.kept(:computer)}."
}

pub fn card_lines(card: Card) -> List<Text> {
  var lines = List<Text>()
  for at, bowl in card.bowls { lines.push(bowl_line(at + 1, bowl)) }
  lines.push(totals(card))
  lines
}

pub table match_verdict(outcome: Outcome) -> Str {
  :on_bowls(:person)   => "You win the match!"
  :on_clay(:person)    => "You win the match on clay!"
  :on_bowls(:computer) => "The computer wins the match."
  :on_clay(:computer)  => "The computer wins the match on clay."
  :draw                => "The match is a draw."
}
