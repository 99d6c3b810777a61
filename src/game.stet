// The rules of play. A Game holds the soft spots, and its Board holds all that both potters see.
import ./pot { Cut, Layout, Ring, Wall, ring_count, stands }

pub type Potter = person | computer

pub fn Potter.rival(self) -> Potter {
  if self is :person { :computer } else { :person }
}

pub type Move = cut(Cut) | tap(Ring) | pass

pub type Phase =
  | playing
  | after_pass  // Another pass finishes the pot.
  | finished
  | collapsed(ring: Ring, culprit: Potter)

pub type Refusal = game_over | cuts_through | already_tapped

pub data Board {
  wall: Wall,
  turn: Potter,
  phase: Phase = :playing,
  scores: [Size; 2] = [0; 2],
  taps: [[Bool; ring_count]; 2] = [[false; ring_count]; 2],
}

pub fn Board.score(self, potter: Potter) -> Size { @scores[Int(potter)] }

pub fn Board.lead(self, potter: Potter) -> Int { @score(potter) - @score(potter.rival()) }

pub fn Board.has_tapped(self, potter: Potter, ring: Ring) -> Bool { @taps[Int(potter)][ring] }

pub fn Board.is_over(self) -> Bool { @phase is :finished | :collapsed(_, _) }

// Returns none for a draw, or for a game that's still going.
pub fn Board.winner(self) -> Potter? {
  match @phase {
    :collapsed(_, culprit) => culprit.rival()
    :finished if @lead(:person) > 0 => :person
    :finished if @lead(:person) < 0 => :computer
    :finished | :playing | :after_pass => none
  }
}

// No game lasts for more moves than this. A cut or a tap uses something up, and only one pass can
// come before each.
spec fn Board.most_moves_left(self) -> Int {
  claim result >= 0

  passes = if @phase is :playing { 2 } else if @phase is :after_pass { 1 } else { 0 }
  untapped = @taps[0].count(tapped => not tapped) + @taps[1].count(tapped => not tapped)
  2 * (@wall.clay() + untapped) + passes
}

pub type Game { pub readonly thrown: Wall, pub readonly board: Board, layout: Layout }
  // Clay removed plus clay remaining equals the starting amount.
  claim @board.score(:person) + @board.score(:computer) + @board.wall.rings.sum()
    == @thrown.rings.sum()

  // The pot has collapsed exactly when a ring carries more than its strength allows.
  claim (@board.phase is :collapsed(_, _)) == not stands(@board.wall, @layout)
  claim if @board.phase is :collapsed(ring, _) { pot.is_overloaded(@board.wall, @layout, ring) }

pub fn Game.new(wall: Wall, layout: Layout, first: Potter) -> Game {
  require wall.failing_ring(layout) is none

  Game { thrown: wall, board: Board { wall, turn: first }, layout }
}

// Makes a move for the potter whose turn it is.
pub fn Game.play(edit self, move: Move) {
  spec before = old @board

  // Only these moves are refused, and a refused move changes nothing.
  claim fails
    == (before.is_over() or match move {
      :cut(cut) => any ring in cut.top..=cut.bottom { before.wall.rings[ring] <= cut.depth }
      :tap(ring) => before.has_tapped(before.turn, ring)
      :pass => false
    })

  claim if fails { self == old self } else { @board.turn != before.turn }
  claim @thrown == old @thrown and @layout == old @layout

  // Only a cut takes clay, and all of it goes to the potter who made the cut.
  claim if succeeds and move is :cut(cut) {
    before.wall.trimmed(cut) == @board.wall
  } else {
    @board.wall == before.wall
  }

  claim @board.score(before.turn) - before.score(before.turn)
    == before.wall.clay() - @board.wall.clay()

  // A ring counts as tapped only for a potter who spent a turn on it.
  claim every potter: Potter {
    every ring in 0..ring_count {
      @board.has_tapped(potter, ring)
        == (before.has_tapped(potter, ring)
          or (succeeds and potter == before.turn and move == :tap(ring)))
    }
  }

  // Every game comes to an end.
  claim if succeeds { @board.most_moves_left() < before.most_moves_left() }

  if @board.is_over() { fail Refusal.game_over }
  mover = @board.turn
  match move {
    :cut(cut) => {
      @board.wall = @board.wall.trimmed(cut) else fail Refusal.cuts_through
      @board.scores[Int(mover)] += cut.clay()
      @board.phase = match @board.wall.failing_ring(@layout) {
        some(ring) => :collapsed(ring, mover)
        none => :playing
      }
    }
    :tap(ring) => {
      if @board.has_tapped(mover, ring) { fail Refusal.already_tapped }
      @board.taps[Int(mover)][ring] = true
      @board.phase = :playing
    }
    :pass => @board.phase = if @board.phase is :after_pass { :finished } else { :after_pass }
  }

  @board.turn = mover.rival()
}
