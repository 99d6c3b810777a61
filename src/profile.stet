// Draws the bowl in cross-section, with a character on each side for each layer of clay.
import ./game { Board }
import ./pot { Layout, Ring, max_thickness, ring_count }
import ./view { View }

// The radius of the bowl's inside at each ring. It's only for looks, and has no part in the rules.
const hollow: [Size; ring_count] = [16, 15, 13, 10, 7, 4, 1, 0]

const heap_slope = 3

pub const legend = "# firm   ~ soft   ? may be soft   . trimmed   taps: Y yours, C the computer's"

// Returns a row of the drawing, given its right half from the center outward.
fn mirrored(half: Str) -> Text {
  right = half.pad_end(max_thickness)
  var left = ""
  for character in reverse right.char_list() { left.push_char(character) }
  left + right
}

fn row(label: Str, half: Str, notes: Str) -> Text {
  line = "{label.pad_start(2)} {mirrored(half)} {notes}"
  line.trim_end()
}

// `weak` is what to draw for the innermost layers, which are or may be soft.
fn draw_layers(board: Board, ring: Ring, weak: Str) -> Text {
  thickness = board.wall.rings[ring]
  weak.first_bytes(thickness).pad_end(thickness, '#')
}

fn half_ring(board: Board, ring: Ring, layers: Str) -> Text {
  " ".repeat(hollow[ring]) + layers.pad_end(board.thrown.rings[ring], '.')
}

fn columns(cells: [Text]) -> Text { cells.map(cell => cell.pad_start(5)).join(" ") }

pub fn percent(chance: F64) -> Text { "{(100.0 * chance).to_fixed(0)}%" }

fn tap_marks(board: Board, ring: Ring) -> Text {
  yours = if board.has_tapped(:person, ring) { "Y" } else { " " }
  theirs = if board.has_tapped(:computer, ring) { "C" } else { " " }
  "{yours} {theirs}"
}

// Draws the pot as one potter knows it.
pub fn in_play(view: View) -> List<Text> {
  proved require view.is_consistent()

  wall = view.board.wall
  var lines: List<Text> = [row("", "", columns(["thick", "load", "holds", "safe", "taps"]))]
  for ring in 0..ring_count {
    least = view.least_softness(ring)
    worst = view.worst_softness(ring)
    strength = wall.strength(ring, worst)
    holds = if least == worst { "{strength}" } else { "{strength}+" }
    notes = columns([
      "{wall.rings[ring]}",
      "{wall.load(ring)}",
      holds,
      "{view.safe_depth(ring)}",
      tap_marks(view.board, ring),
    ])
    layers = draw_layers(view.board, ring, "~".repeat(least).pad_end(worst, '?'))
    lines.push(row("{ring + 1}", half_ring(view.board, ring, layers), notes))
  }

  lines
}

// Draws the pot after its last cut, with its soft spots. `guess` is how likely the computer thinks
// a ring is to be soft.
pub fn revealed(board: Board, layout: Layout, guess: fn(Ring) -> F64) -> List<Text> {
  wall = board.wall
  var lines: List<Text> = [row("", "", columns(["thick", "load", "holds", "soft", "guess"]))]
  for ring in 0..ring_count {
    is_overloaded = wall.load(ring) > wall.strength(ring, layout[ring])
    weak = if is_overloaded { "X".repeat(wall.rings[ring]) } else { "~".repeat(layout[ring]) }
    notes = columns([
      "{wall.rings[ring]}",
      "{wall.load(ring)}",
      "{wall.strength(ring, layout[ring])}",
      if layout[ring] > 0 { "{layout[ring]}" } else { "-" },
      percent(guess(ring)),
    ])
    lines.push(row("{ring + 1}", half_ring(board, ring, draw_layers(board, ring, weak)), notes))
  }

  lines
}

// Draws what's left when a ring gives way. It and the rings above fill the hollow from the bottom,
// and the rest piles up on top, so the drawing has as much clay as the pot had.
pub fn wreck(board: Board, broken: Ring) -> List<Text> {
  wall = board.wall
  var fallen = wall.load(broken) + wall.rings[broken], support = max_thickness
  var lines = List<Text>()
  for ring in reverse broken + 1..ring_count {
    caught = min(fallen, hollow[ring])
    fallen -= caught
    half = "%".repeat(caught).pad_end(hollow[ring]) + "#".repeat(wall.rings[ring])
    lines.push(row("{ring + 1}", half, ""))
    support = half.size
  }

  while fallen > 0 {
    // A heap that's `heap_slope` narrower in each row has a base of about this width.
    support = min(min(fallen, support), (2 * heap_slope * fallen).isqrt())
    fallen -= support
    lines.push(row("", "%".repeat(support), ""))
  }

  lines.reversed()
}
