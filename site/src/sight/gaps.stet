// A wall is drawn thicker than the cells that it closes, so the picture hides a skin of open cells.
// Where two skins meet, the drink has a way between the walls. This has the picture show that way.
import ../grid { Cell }
import ../vessel
import ./smoothing

// The steps to the eight cells around one, in order. The first is to the side, the second is to a
// corner, and so on.
const around = [
  1,
  grid.width + 1,
  grid.width,
  grid.width - 1,
  -1,
  -grid.width - 1,
  -grid.width,
  -grid.width + 1,
]

// A gap is drawn this far from any wall, and its banks as deep as a wall's middle. Once the picture
// has blurred them, the gap is at least half a cell wide, and even a bank of one cell still shows.
const gap_distance: F32 = 1.5

// Changes each cell's distance from the walls, so that they look joined just where they hold.
pub fn show(edit outline: [F32], is_open: [Bool]) {
  join_to_padding(edit outline, is_open)
  for gap in hidden_ways(outline, is_open) {
    outline[gap] = max(outline[gap], gap_distance)
    for step in around {
      bank = gap + step
      if is_open[bank] or vessel.is_hull(bank) { continue }
      outline[bank] = min(outline[bank], -vessel.wall_radius)
    }
  }
}

// A wall's very tip can seal against the padding, and the blur would pull it back from there.
fn join_to_padding(edit outline: [F32], is_open: [Bool]) {
  for cell in 0..grid.cell_count {
    if is_open[cell] or vessel.is_hull(cell) { continue }
    for k in 0..around.size by 2 {
      behind = cell + around[k]
      if vessel.is_hull(behind) { outline[behind] = min(outline[behind], outline[cell]) }
    }
  }
}

// At a cell's very middle, the picture's curve gives these weights to it and to each neighbor,
// along a row and again down a column.
const own_weight = smoothing.weights(0).second
const neighbor_weight = smoothing.weights(0).first

// An open cell's distance from the walls, once the picture has blurred them.
fn blurred(outline: [F32], cell: Cell) -> F32 {
  var sum = own_weight * own_weight * outline[cell]
  for k, step in around {
    weight = neighbor_weight * if k % 2 == 0 { own_weight } else { neighbor_weight }
    sum += outline[cell + step] * weight
  }

  sum / (smoothing.whole * smoothing.whole)
}

// Whether the middle of an open cell is outside the walls as they're drawn.
pub fn is_seen(outline: [F32], cell: Cell) -> Bool { blurred(outline, cell) > smoothing.wall_edge }

// Whether it's well clear of them.
fn is_in_plain_sight(outline: [F32], cell: Cell) -> Bool { blurred(outline, cell) >= 0.4 }

// Whether it's the middle of a hole that can just be seen.
fn is_pinhole(outline: [F32], is_open: [Bool], cell: Cell) -> Bool {
  clearance = blurred(outline, cell)
  clearance > 0
    and around.all(step => not is_open[cell + step] or blurred(outline, cell + step) <= clearance)
}

// A cell that's this far from every wall is taken to be in plain sight, which spares blurring most
// of the cabin on every frame.
const far_from_walls: F32 = 2

// The sort needs whole numbers. Cells whose depths come to the same one go in the grid's order.
fn in_hundredths(distance: F32) -> Int { (distance * 100).to_int_clamped() }

// The hidden cells that the drink has to pass, on its way between places that can be seen. The
// others are peeled off one at a time, deepest first, so what's left is the middle of each gap.
fn hidden_ways(outline: [F32], is_open: [Bool]) -> List<Cell> {
  var hidden = List<Cell>(), may_go = List.filled(grid.cell_count, false)
  for cell, distance in outline {
    if distance < far_from_walls and is_open[cell] and not is_in_plain_sight(outline, cell) {
      hidden.push(cell)
      may_go[cell] = not is_pinhole(outline, is_open, cell)
    }
  }

  var is_left = List.filled_by(grid.cell_count, cell => is_open[cell])
  var queue = hidden.sorted_by(cell => in_hundredths(outline[cell])), next = 0
  while next < queue.size {
    cell = queue[next]
    next += 1
    if not (may_go[cell] and is_left[cell] and is_needless(cell, is_left)) { continue }
    is_left[cell] = false
    for step in around { queue.push(cell + step) }
  }

  hidden.filter(cell => is_left[cell])
}

// Whether the cells that are left would be joined just the same without this one.
fn is_needless(cell: Cell, is_left: [Bool]) -> Bool {
  // Two sides count as one way on if the corner between them joins them.
  ways = [0, 2, 4, 6].count(
    k => is_left[cell + around[k]]
      and not (is_left[cell + around[k + 1]] and is_left[cell + around[(k + 2) % 8]])
  )

  ways <= 1 and not around.all(step => is_left[cell + step])
}
