// The scoring of a match: what each finished bowl counts for, and when the match is decided.
part proofs/card

import ./game { Board, Potter }

pub type Length = Int where 2 <= it <= 10, "has to be from 2 to 10"

// A finished bowl, with the number of its pot.
pub data Bowl { pot: u64, board: Board }

pub fn Bowl.kept(self, potter: Potter) -> Size {
  claim if @board.phase is :finished { result == @board.score(potter) }
  claim if @board.phase is :collapsed(_, _) {
    result == if @board.winner() == potter { @board.score(potter) } else { 0 }
  }

  if @board.phase is :collapsed(_, culprit) and culprit == potter {
    0
  } else {
    @board.score(potter)
  }
}

pub type Outcome = on_bowls(Potter) | on_clay(Potter) | draw

pub type Card { pub readonly length: Length, pub readonly bowls: List<Bowl> }
  claim @bowls.size <= @length
  claim every bowl in @bowls { bowl.board.is_over() }

pub fn Card.new(length: Length) -> Card { Card { length, bowls: [] } }

pub fn Card.record(edit self, bowl: Bowl) {
  // No bowl counts unless it's finished, or once the match is decided.
  proved require bowl.board.is_over(), @outcome() is none
  claim @bowls == old @bowls + [bowl] and @length == old @length

  @bowls.push(bowl)
}

pub fn Card.won(self, potter: Potter) -> Int { @bowls.count(bowl => bowl.board.winner() == potter) }

pub fn Card.drawn(self) -> Int { @bowls.count(bowl => bowl.board.winner() is none) }

pub fn Card.kept(self, potter: Potter) -> Int {
  proof sum_bounds(@bowls, bowl => bowl.kept(potter), 0, 1 << 56)  // A Size is no larger.
  @bowls.sum(bowl => bowl.kept(potter))
}

// Returns none while the match is still on.
pub fn Card.outcome(self) -> Outcome? {
  // The match stops after its last bowl, or once a lead in bowls is more than the bowls left.
  claim (result is not none)
    == (@bowls.size == @length
      or any potter: Potter { @won(potter) - @won(potter.rival()) > @length - @bowls.size })

  // Most bowls wins, and then most clay kept.
  claim match result {
    some(:on_bowls(winner)) => @won(winner) > @won(winner.rival())
    some(:on_clay(winner)) =>
      @won(:person) == @won(:computer) and @kept(winner) > @kept(winner.rival())
    some(:draw) => @won(:person) == @won(:computer) and @kept(:person) == @kept(:computer)
    none => true
  }

  left = @length - @bowls.size
  lead = @won(:person) - @won(:computer)
  if lead.abs() > left {
    return :on_bowls(if lead > 0 { :person } else { :computer })
  }

  if left > 0 { return none }

  clay_lead = @kept(:person) - @kept(:computer)
  if clay_lead == 0 {
    :draw
  } else {
    :on_clay(if clay_lead > 0 { :person } else { :computer })
  }
}
