// A pot for tests to play on.
import ./card { Bowl, Card, Length }
import ./game { Board, Game, Move, Potter }
import ./notebook { Notebook }
import ./pot { Cut, Layout, Ring, Thickness, Wall }

pub const sample_wall = Wall { rings: [4, 6, 7, 9, 11, 13, 15, 18] }
pub const sample_layout: Layout = [0, 0, 3, 0, 4, 0, 2, 0]

pub fn cut_move(top: Ring, bottom: Ring, depth: Thickness) -> Move {
  :cut(Cut { top, bottom, depth })
}

pub fn game_after(moves: [Move], layout: Layout = sample_layout, first: Potter = :person) -> Game {
  var game = Game(sample_wall, layout, first)
  for move in moves { game.play(move) }
  game
}

pub type LayoutNumber = Int where 0 <= it < 210

// Cuts that are drawn from every depth would nearly all break the pot.
pub type ShallowDepth = Int where 1 <= it <= 5
pub type Width = Int where 1 <= it <= 3
pub type Step = cut(Ring, Width, ShallowDepth) | tap(Ring) | pass

pub fn Step.move(self) -> Move {
  match self {
    :cut(top, width, depth) => cut_move(top, min(top + width - 1, 7), depth)
    :tap(ring) => :tap(ring)
    :pass => :pass
  }
}

// Reaches the middle of a game, by playing those steps that are allowed and don't end it.
pub fn game_in_progress(number: LayoutNumber, steps: [Step]) -> Game {
  game_and_notebook(number, steps).0
}

// Returns that game with what the person can work out in it.
pub fn game_and_notebook(number: LayoutNumber, steps: [Step]) -> (Game, Notebook) {
  layout = pot.all_layouts[number]
  var game = Game(sample_wall, layout, :person), notebook = Notebook(sample_wall)
  for step in steps {
    var next = game
    next.play(step.move()) catch _ { continue }
    if next.board.is_over() { continue }

    if step.move() is :cut(cut) { notebook = notebook.after(cut) }
    if step is :tap(ring) and game.board.turn is :person { notebook.hear(ring, layout[ring]) }
    game = next
  }

  (game, notebook)
}

// A bowl that went to the kiln with these scores.
pub fn fired(pot: u64, person: Size, computer: Size) -> Bowl {
  Bowl {
    pot,
    board: Board { ..game_after([]).board, phase: :finished, scores: [person, computer] },
  }
}

pub fn collapsed(bowl: Bowl, culprit: Potter) -> Bowl {
  Bowl { ..bowl, board: Board { ..bowl.board, phase: :collapsed(4, culprit) } }
}

pub fn card_of(length: Length, bowls: [Bowl]) -> Card {
  var card = Card(length)
  for bowl in bowls { card.record(bowl) }
  card
}
