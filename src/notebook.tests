// A slow, plain model of what a potter can work out. It lists every way that the soft spots could
// lie, and crosses out those that a tap or a standing pot contradicts.
//
// It's written from the rules alone and calls none of the program's code, so keep it that way.
import ./pot { Cut, Wall }

type PerRing = [Int; 8]

pub data Notebook { rings: PerRing, layouts: List<PerRing> }

pub fn Notebook.new(thrown: Wall) -> Notebook {
  var layouts = List<PerRing>()
  for two in 1..8 {
    for three in 1..8 {
      for four in 1..8 {
        var layout: PerRing = [0; 8]
        layout[two] = 2
        layout[three] = 3
        layout[four] = 4
        if layout.sum() == 2 + 3 + 4 { layouts.push(layout) }
      }
    }
  }

  var rings: PerRing = [0; 8]
  for ring in 0..8 { rings[ring] = thrown.rings[ring] }
  standing(rings, layouts)
}

fn standing(rings: PerRing, layouts: [PerRing]) -> Notebook {
  Notebook { rings, layouts: layouts.filter(layout => holds_up(rings, layout)) }
}

fn holds_up(rings: PerRing, layout: PerRing) -> Bool {
  every ring in 1..8 { ring_holds(rings, layout, ring) }
}

fn ring_holds(rings: PerRing, layout: PerRing, ring: Int) -> Bool {
  rings[..ring].sum() <= 5 * (rings[ring] - layout[ring])
}

fn Notebook.rings_after(self, cut: Cut) -> PerRing {
  var rings = @rings
  for ring in cut.top..=cut.bottom { rings[ring] -= cut.depth }
  rings
}

pub fn Notebook.could_break(self, cut: Cut, ring: Int) -> Bool {
  @layouts.any(layout => not ring_holds(@rings_after(cut), layout, ring))
}

// Keeps the layouts in which the cut can be made and the pot still stands.
pub fn Notebook.after(self, cut: Cut) -> Notebook {
  rings = @rings_after(cut)
  standing(rings, if rings.all(thickness => thickness >= 1) { @layouts } else { [] })
}

pub fn Notebook.hear(edit self, ring: Int, softness: Int) {
  @layouts.retain(layout => layout[ring] == softness)
}

pub fn Notebook.is_sure_of(self, ring: Int) -> Bool {
  @layouts.all(layout => layout[ring] == @layouts[0][ring])
}

pub fn Notebook.is_safe(self, cut: Cut) -> Bool { @after(cut).layouts.size == @layouts.size }

// Returns each cut that the pot would survive in at least one of the layouts.
fn Notebook.hopeful_cuts(self) -> List<Cut> {
  var cuts = List<Cut>()
  for top in 0..8 {
    for bottom in top..min(top + 3, 8) {
      for depth in 1..@rings[top] {
        cut = Cut { top, bottom, depth }
        if not @after(cut).layouts.is_empty() { cuts.push(cut) }
      }
    }
  }

  cuts
}

// Checks that a hint names a biggest safe cut, or else offers just the moves that could help.
pub fn Notebook.expect_hint(self, hint: Str) {
  hopeful = @hopeful_cuts()
  safe = hopeful.filter(cut => @is_safe(cut))
  if safe.map(cut => (cut.bottom - cut.top + 1) * cut.depth).max() is some(most) {
    expect safe.any(cut => {
      run = if cut.top == cut.bottom { "{cut.top + 1}" } else { "{cut.top + 1}-{cut.bottom + 1}" }
      (cut.bottom - cut.top + 1) * cut.depth == most
        and hint == "Your biggest safe ribbon is {most}, by: cut {run} {cut.depth}"
    })
  } else {
    expect hint.contains("pass")
    expect hint.contains("take a chance") == not hopeful.is_empty()
    expect hint.contains("Tap") == (not hopeful.is_empty() and @layouts.size > 1)
  }
}

// Returns what the profile should say of a ring, in the words of the legend and the help: its
// layers from the inside out, and then its thick, load, holds and safe columns.
fn Notebook.ring_report(self, ring: Int) -> List<Text> {
  thickness = @rings[ring]
  var layers = ""
  for layer in 0..thickness {
    soft_in = @layouts.count(layout => layer < layout[ring])
    layers.add(if soft_in == @layouts.size { "~" } else if soft_in > 0 { "?" } else { "#" })
  }

  strengths = @layouts.map(layout => 5 * (thickness - layout[ring]))
  least = strengths.min() else panic("the real layout is never crossed out")
  plus = if strengths.any(strength => strength > least) { "+" } else { "" }

  var safe = 0
  while @is_safe(Cut { top: ring, bottom: ring, depth: safe + 1 }) { safe += 1 }

  [layers, "{thickness}", "{@rings[..ring].sum()}", "{least}{plus}", "{safe}"]
}

// Checks the rows of a profile, one for each ring.
pub fn Notebook.expect_drawn(self, rows: [Text]) {
  expect rows.size == 8
  for ring, row in rows {
    right_half = row[26..].replace(".", " ")
    expect right_half.words().list()[..5].join(" ") == @ring_report(ring).join(" ")
  }
}
