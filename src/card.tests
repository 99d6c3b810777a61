import ./samples { card_of, collapsed, fired }

const won = fired(1, 5, 3)
const lost = fired(2, 3, 5)
const level = fired(3, 4, 4)

test "whoever collapses a bowl keeps none of its clay, and loses it" {
  card = card_of(3, [collapsed(fired(1, 20, 9), :person), collapsed(fired(2, 6, 30), :computer)])
  expect card.kept(:person) == 6 and card.kept(:computer) == 9
  expect card.won(:person) == 1 and card.won(:computer) == 1 and card.drawn() == 0
}

test "a match goes on while its lead could be matched" {
  expect card_of(2, []).outcome() is none
  expect card_of(2, [each(won, lost, level)]).outcome() is none
  expect card_of(4, [won, won]).outcome() is none
  expect card_of(4, [lost, level, level]).outcome() is none
}

test "a match stops once a lead is more than the bowls left" {
  expect card_of(3, [won, won]).outcome() == :on_bowls(:person)
  expect card_of(4, [lost, level, lost]).outcome() == :on_bowls(:computer)
}

test "bowls count before clay" {
  expect card_of(3, [won, fired(2, 0, 50), won]).outcome() == :on_bowls(:person)
}

test "level bowls go to the most clay kept, or else are a draw" {
  expect card_of(2, [fired(1, 6, 3), lost]).outcome() == :on_clay(:person)
  expect card_of(2, [won, collapsed(fired(2, 40, 3), :person)]).outcome() == :on_clay(:computer)
  expect card_of(2, [won, lost]).outcome() == :draw
  expect card_of(2, [level, level]).outcome() == :draw
}
