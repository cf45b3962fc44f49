// The walls as the liquid feels them, in the same units as the liquid.
import ./drink { full }
import ./grid { Cell }
import ./vessel { Vessel }

// For each cell, `taken` is the room that walls take up, `pull` is the attraction of the walls near
// it, and `nearness` is how much wall is near it, whatever its coat.
pub type Terrain {
  pub readonly is_open: List<Bool>,
  pub readonly taken: List<Int>,
  pub readonly pull: List<Int>,
  pub readonly nearness: List<Int>,
}
  claim @is_open.size == grid.cell_count
    and every cell: Cell { not (@is_open[cell] and vessel.is_hull(cell)) }

pub fn Terrain.of(walls: Vessel) -> Terrain {
  claim every cell: Cell { result.is_open[cell] == walls.is_open(cell) }

  is_open = List.filled_by(grid.cell_count, cell => walls.is_open(cell))
  taken = List.filled_by(grid.cell_count, cell => in_units(walls.solidity(cell)))
  liked =
    List.filled_by(grid.cell_count, cell => in_units(walls.solidity(cell) * walls.liking(cell)))
  pull = List.filled_by(grid.cell_count, cell => if is_open[cell] { blur(liked, cell) } else { 0 })
  nearness =
    List.filled_by(grid.cell_count, cell => if is_open[cell] { blur(taken, cell) } else { 0 })
  Terrain { is_open, taken, pull, nearness }
}

fn in_units(share: F32) -> Int { (share * full).to_int_clamped() }

// The mean of the five by five cells around one that's inside the hull. The weights fall away like
// a bell, which makes it nearly the same in every direction.
pub fn blur(values: [Int], cell: Cell) -> Int {
  far_rows = blur_row(values, cell - 2 * grid.width) + blur_row(values, cell + 2 * grid.width)
  near_rows = blur_row(values, cell - grid.width) + blur_row(values, cell + grid.width)
  (far_rows + 4 * near_rows + 6 * blur_row(values, cell)) / 256
}

fn blur_row(values: [Int], at: Int) -> Int {
  values[at - 2] + values[at + 2] + 4 * (values[at - 1] + values[at + 1]) + 6 * values[at]
}
