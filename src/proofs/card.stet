part of card

pub proof fn each_bowl_counts_once(card: Card) {
  claim card.won(:person) + card.won(:computer) + card.drawn() == card.bowls.size
}

// Stopping early robs nobody: however the other bowls had gone, the winner would be the same.
pub proof fn playing_on_changes_nothing(
  stopped: Card,
  played_on: Card,
  rest: [Bowl],
  winner: Potter,
) {
  require stopped.outcome() == :on_bowls(winner)
  require played_on.length == stopped.length, played_on.bowls == stopped.bowls + rest
  claim played_on.outcome() == :on_bowls(winner)
}
