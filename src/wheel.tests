test "the slimmest and the stoutest pots" {
  expect thrown_wall([0; ring_count]).rings == [5, 5, 6, 8, 9, 11, 13, 16]
  expect thrown_wall([max_bulge; ring_count]).rings == [7, 8, 9, 11, 13, 16, 19, 23]
}

test "a new pot could have any spot in any ring below the rim" (seed: u64) {
  var rng = random.new(seed)
  view = new_game(edit rng, :person).view(:person)
  expect pot.all_layouts.all(layout => view.allows(layout))
}

// The odds on a risky cut are true only if this is.
test "each layout is thrown about as often as any other" {
  var counts = Map<pot.Layout, Int>()
  for number in 0..210 * 100 {
    var rng = random.new(number), game = new_game(edit rng, :person)
    game.play(:pass)
    game.play(:pass)
    counts.increment(game.revealed() else panic("two passes end the game"))
  }

  expect counts.size == 210 and counts.all((_, count) => 60 <= count <= 140)
}
