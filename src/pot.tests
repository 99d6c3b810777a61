import ./samples { sample_wall }

const firm: Layout = [0; ring_count]

test "a ring carries the clay above it, and not its own" {
  expect sample_wall.load(0) == 0
  expect sample_wall.load(3) == 17
  expect sample_wall.clay() == 83
}

test "a cut takes the same depth from each ring of its run" {
  cut = Cut { top: 1, bottom: 3, depth: 2 }
  expect cut.clay() == 6
  expect sample_wall.trimmed(cut) == Wall { rings: [4, 4, 5, 7, 11, 13, 15, 18] }
}

test "a cut has to leave a layer" {
  expect sample_wall.trimmed(Cut { top: 0, bottom: 1, depth: 3 }) is not none
  expect sample_wall.trimmed(Cut { top: 0, bottom: 1, depth: 4 }) is none
}

test "a ring holds exactly its strength, and no more" {
  expect Wall { rings: [4, 6, 2, 9, 11, 13, 15, 18] }.failing_ring(firm) is none
  expect Wall { rings: [5, 6, 2, 9, 11, 13, 15, 18] }.failing_ring(firm) == 2
}

test "soft layers carry nothing" {
  soft: Layout = [0, 0, 3, 0, 0, 0, 0, 0]
  expect sample_wall.spare(2) == 5
  expect sample_wall.survives(Cut { top: 2, bottom: 2, depth: 2 }, soft)
  expect not sample_wall.survives(Cut { top: 2, bottom: 2, depth: 3 }, soft)
}

test "thinning the top allows a deeper cut below" {
  deep = Cut { top: 7, bottom: 7, depth: 6 }
  lighter = sample_wall.trimmed(Cut { top: 0, bottom: 2, depth: 2 }) else panic("the cut fits")
  expect not sample_wall.survives(deep, firm)
  expect lighter.survives(deep, firm)
}

test "three spots can lie among seven rings in 210 ways" {
  expect all_layouts.size == 7 * 6 * 5
  expect Set.of(all_layouts).size == all_layouts.size
  expect all_layouts.all(is_valid_layout)
}

test "every cut that the wall survives is listed" {
  layout = each(firm, all_layouts[0], all_layouts[100], all_layouts[209])
  listed = sample_wall.surviving_cuts(layout)
  for top in 0..8 {
    for bottom in top..min(top + 3, 8) {
      for depth in 1..=max_thickness {
        cut = Cut { top, bottom, depth }
        expect listed.has(cut) == sample_wall.survives(cut, layout)
      }
    }
  }
}
