// The pot, games and cards that tests share.
import ./card { Bowl, Card, Length }
import ./game { Board, Game, Move, Potter }
import ./notebook { Notebook }
import ./pot { Cut, Layout, Ring, Thickness, Wall }

pub const sample_wall = Wall { rings: [4, 6, 7, 9, 11, 13, 15, 18] }
pub const sample_layout: Layout = [0, 0, 3, 0, 4, 0, 2, 0]

pub fn cut_move(top: Ring, bottom: Ring, depth: Thickness) -> Move {
  :cut(Cut { top, bottom, depth })
}

pub fn game_after(moves: [Move], layout: Layout = sample_layout, first: Potter = :person) -> Game {
  var game = Game(sample_wall, layout, first)
  for move in moves { game.play(move) }
  game
}

pub type LayoutNumber = Int where 0 <= it < 210

// Cuts that are drawn from every depth would nearly all break the pot.
pub type ShallowDepth = Int where 1 <= it <= 5
pub type Width = Int where 1 <= it <= 3
pub type Step = cut(Ring, Width, ShallowDepth) | tap(Ring) | pass

pub fn Step.move(self) -> Move {
  match self {
    :cut(top, width, depth) => cut_move(top, min(top + width - 1, 7), depth)
    :tap(ring) => :tap(ring)
    :pass => :pass
  }
}

// A game on the sample wall, with a notebook of what one potter can work out in it.
pub data NotedGame { game: Game, layout: Layout, owner: Potter, notebook: Notebook }

pub fn NotedGame.new(number: LayoutNumber, owner: Potter, first: Potter) -> NotedGame {
  layout = pot.all_layouts[number]
  NotedGame { game: game_after([], layout, first), layout, owner, notebook: Notebook(sample_wall) }
}

pub fn NotedGame.play(edit self, move: Move) {
  mover = @game.board.turn
  @game.play(move)
  match move {
    :cut(cut) => @notebook = @notebook.after(cut)
    :tap(ring) => if mover == @owner { @notebook.hear(ring, @layout[ring]) }
    :pass => {}
  }
}

// Reaches the middle of a game, by playing those steps that are allowed and don't end it. The
// notebook is `owner`'s.
pub fn game_and_notebook(number: LayoutNumber, steps: [Step], owner: Potter) -> (Game, Notebook) {
  var noted = NotedGame(number, owner, first: :person)
  for step in steps {
    var next = noted
    next.play(step.move()) catch _ { continue }
    if not next.game.board.is_over() { noted = next }
  }

  (noted.game, noted.notebook)
}

pub fn game_in_progress(number: LayoutNumber, steps: [Step]) -> Game {
  game_and_notebook(number, steps, :person).0
}

// A bowl that went to the kiln with these scores.
pub fn fired(pot: u64, person: Size, computer: Size) -> Bowl {
  Bowl {
    pot,
    board: Board { ..game_after([]).board, phase: :finished, scores: [person, computer] },
  }
}

pub fn collapsed(bowl: Bowl, culprit: Potter) -> Bowl {
  Bowl { ..bowl, board: Board { ..bowl.board, phase: :collapsed(4, culprit) } }
}

pub fn card_of(length: Length, bowls: [Bowl]) -> Card {
  var card = Card(length)
  for bowl in bowls { card.record(bowl) }
  card
}
