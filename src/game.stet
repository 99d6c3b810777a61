// The rules of play. A Game holds the soft spots, and its Board holds all that both potters see.
part proofs/game

import ./pot { Cut, Layout, Ring, Softness, Wall, ring_count, stands }
import ./view { View }

pub type Potter = person | computer

pub fn Potter.rival(self) -> Potter {
  if self is :person { :computer } else { :person }
}

pub type Move = cut(Cut) | tap(Ring) | pass

pub type Phase =
  | playing
  | after_pass  // Another pass finishes the pot.
  | finished
  | collapsed(ring: Ring, culprit: Potter)

pub type Ending = collapsed_by(Potter) | won_by(Potter) | drawn

pub type Refusal = game_over | cuts_through | already_tapped

pub data Board {
  thrown: Wall,
  wall: Wall,
  turn: Potter,
  phase: Phase = :playing,
  scores: [Size; 2] = [0; 2],
  taps: [[Bool; ring_count]; 2] = [[false; ring_count]; 2],

  // The softest that each ring can be, given the loads that it has held up so far.
  limits: Layout,
}

// A ring that stands can't have more soft layers than spare ones.
fn tightened(limits: Layout, standing: Wall) -> Layout {
  proved require every ring in 0..ring_count { standing.spare(ring) >= 0 }
  claim every ring in 0..ring_count { result[ring] == min(limits[ring], standing.spare(ring)) }

  var tighter = limits
  for ring in 0..ring_count { tighter[ring] = min(limits[ring], standing.spare(ring)) }
  tighter
}

pub fn Board.score(self, potter: Potter) -> Size { @scores[Int(potter)] }

pub fn Board.lead(self, potter: Potter) -> Int { @score(potter) - @score(potter.rival()) }

pub fn Board.has_tapped(self, potter: Potter, ring: Ring) -> Bool { @taps[Int(potter)][ring] }

pub fn Board.is_over(self) -> Bool { @phase is :finished | :collapsed(_, _) }

// Whether the potter whose turn it is can finish the pot while ahead.
pub fn Board.wins_by_passing(self) -> Bool { @phase is :after_pass and @lead(@turn) > 0 }

// Returns none for a draw, or for a game that's still going.
pub fn Board.winner(self) -> Potter? {
  claim if not @is_over() { result is none }
  claim if @phase is :finished {
    (result == :person) == (@score(:person) > @score(:computer))
      and (result == :computer) == (@score(:computer) > @score(:person))
  }

  match @phase {
    :collapsed(_, culprit) => culprit.rival()
    :finished if @lead(:person) > 0 => :person
    :finished if @lead(:person) < 0 => :computer
    :finished | :playing | :after_pass => none
  }
}

pub fn Board.ending(self) -> Ending {
  proved require @is_over()

  if @phase is :collapsed(_, culprit) { return :collapsed_by(culprit) }
  if @winner() is some(potter) { :won_by(potter) } else { :drawn }
}

// The only reasons to refuse a move.
pub spec fn Board.refusal(self, move: Move) -> Refusal? {
  if @is_over() { return :game_over }
  match move {
    :cut(cut) if any ring in cut.top..=cut.bottom { @wall.rings[ring] <= cut.depth } =>
      :cuts_through
    :tap(ring) if @has_tapped(@turn, ring) => :already_tapped
    :cut(_) | :tap(_) | :pass => none
  }
}

// What's true of the board of every game that's still going. Game's own claims say much of this
// again, since most of theirs have to hold once the game is over too.
pub spec fn Board.is_in_play(self) -> Bool {
  not @is_over()
    and @score(:person) + @score(:computer) + @wall.clay() == @thrown.clay()
    and @limits[0] == 0
    and every ring in 0..ring_count { @limits[ring] <= @wall.spare(ring) }
}

// Whether the soft spots could lie like this, for all that the board shows.
pub spec fn Board.could_hide(self, layout: Layout) -> Bool {
  pot.is_valid_layout(layout) and every ring in 0..ring_count { layout[ring] <= @limits[ring] }
}

// No game lasts for more moves than this. A cut or a tap uses something up, and only one pass can
// come before each.
pub spec fn Board.most_moves_left(self) -> Int {
  claim result >= 0

  passes = if @phase is :playing { 2 } else if @phase is :after_pass { 1 } else { 0 }
  untapped = @taps[0].count(tapped => not tapped) + @taps[1].count(tapped => not tapped)
  2 * (@wall.clay() + untapped) + passes
}

pub type Game { pub readonly board: Board, layout: Layout }
  // Clay removed plus clay remaining equals the starting amount.
  claim @board.score(:person) + @board.score(:computer) + @board.wall.rings.sum()
    == @board.thrown.rings.sum()

  // The pot has collapsed exactly when a ring carries more than its strength allows.
  claim (@board.phase is :collapsed(_, _)) == not stands(@board.wall, @layout)
  claim if @board.phase is :collapsed(ring, _) { pot.is_overloaded(@board.wall, @layout, ring) }

  // What the potters are told about the soft spots is true.
  claim pot.is_valid_layout(@layout)
  claim every ring in 0..ring_count { @layout[ring] <= @board.limits[ring] }

  // It also rules out a soft rim, and each layout in which the pot would be down by now.
  claim @board.limits[0] == 0
  claim if not @board.is_over() {
    every ring in 0..ring_count { @board.limits[ring] <= @board.wall.spare(ring) }
  }

pub fn Game.new(wall: Wall, layout: Layout, first: Potter) -> Game {
  require pot.is_valid_layout(layout), wall.failing_ring(layout) is none

  // Nobody starts with any clay or taps, or knows more than that the pot stands.
  claim result.board == Board { thrown: wall, wall, turn: first, limits: result.board.limits }
  claim every other: Layout {
    if pot.is_valid_layout(other) and stands(wall, other) {
      every ring in 0..ring_count { other[ring] <= result.board.limits[ring] }
    }
  }

  var limits: Layout = [pot.deepest_spot; ring_count]
  limits[0] = 0
  Game { board: Board { thrown: wall, wall, turn: first, limits: tightened(limits, wall) }, layout }
}

// Returns the game that this board would be part of if the soft spots lay like this.
pub fn Game.suppose(board: Board, layout: Layout) -> Game {
  proved require board.is_in_play(), board.could_hide(layout)

  Game { board, layout }
}

// This is the only way to learn of a soft spot while the game is on.
pub fn Game.view(self, potter: Potter) -> View {
  claim result.board == @board
  claim result.is_consistent()
  claim every ring in 0..ring_count {
    result.found[ring] == if @board.has_tapped(potter, ring) { some(@layout[ring]) } else { none }
  }

  View(@board, potter, @layout)
}

// Returns the soft spots, once the game is over.
pub fn Game.revealed(self) -> Layout? {
  claim result == if @board.is_over() { some(@layout) } else { none }

  if @board.is_over() { @layout } else { none }
}

// Makes a move for the potter whose turn it is.
pub fn Game.play(edit self, move: Move) {
  spec before = old @board

  // A move is refused just when the rules say so, and then it changes nothing.
  claim if before.refusal(move) is some(reason) { fails reason } else { succeeds }
  claim if fails { self == old self } else { @board.turn != before.turn }
  claim @board.thrown == before.thrown and @layout == old @layout

  // Only a cut takes clay, and all of it goes to the potter who made the cut.
  claim if succeeds and move is :cut(cut) {
    before.wall.trimmed(cut) == @board.wall
  } else {
    @board.wall == before.wall
  }

  claim @board.score(before.turn) - before.score(before.turn)
    == before.wall.clay() - @board.wall.clay()

  // A ring counts as tapped only for a potter who spent a turn on it.
  claim every potter: Potter {
    every ring in 0..ring_count {
      @board.has_tapped(potter, ring)
        == (before.has_tapped(potter, ring)
          or (succeeds and potter == before.turn and move == :tap(ring)))
    }
  }

  // A move rules a layout out only if the pot is seen to stand where that layout would break it.
  claim every layout: Layout {
    if pot.is_valid_layout(layout) and stands(@board.wall, layout) {
      every ring in 0..ring_count {
        if layout[ring] <= before.limits[ring] { layout[ring] <= @board.limits[ring] }
      }
    }
  }

  // What has been ruled out stays ruled out.
  claim every ring in 0..ring_count { @board.limits[ring] <= before.limits[ring] }

  // Whoever collapses the pot loses.
  claim if succeeds and @board.phase is :collapsed(_, _) { @board.winner() == before.turn.rival() }

  // It takes two passes in a row to finish the pot, and nothing else does.
  claim if succeeds {
    (@board.phase is :finished) == (move is :pass and before.phase is :after_pass)
      and (@board.phase is :after_pass) == (move is :pass and before.phase is :playing)
  }

  // Every game comes to an end.
  claim if succeeds { @board.most_moves_left() < before.most_moves_left() }

  if @board.is_over() { fail Refusal.game_over }
  mover = @board.turn
  match move {
    :cut(cut) => {
      @board.wall = @board.wall.trimmed(cut) else fail Refusal.cuts_through
      @board.scores[Int(mover)] += cut.clay()
      if @board.wall.failing_ring(@layout) is some(ring) {
        @board.phase = :collapsed(ring, mover)
      } else {
        @board.phase = :playing
        @board.limits = tightened(@board.limits, @board.wall)
      }
    }
    :tap(ring) => {
      if @board.has_tapped(mover, ring) { fail Refusal.already_tapped }
      @board.taps[Int(mover)][ring] = true
      @board.phase = :playing
    }
    :pass => @board.phase = if @board.phase is :after_pass { :finished } else { :after_pass }
  }

  @board.turn = mover.rival()
}
