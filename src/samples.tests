// A pot for tests to play on.
import ./game { Game, Move, Potter }
import ./pot { Cut, Layout, Ring, Thickness, Wall }

pub const sample_wall = Wall { rings: [4, 6, 7, 9, 11, 13, 15, 18] }
pub const sample_layout: Layout = [0, 0, 3, 0, 4, 0, 2, 0]

pub fn cut_move(top: Ring, bottom: Ring, depth: Thickness) -> Move {
  :cut(Cut { top, bottom, depth })
}

pub fn game_after(moves: [Move], layout: Layout = sample_layout, first: Potter = :person) -> Game {
  var game = Game(sample_wall, layout, first)
  for move in moves { game.play(move) }
  game
}
