// Finds bodies of liquid, which are chains of wet cells.
import ./drink { Amount }
import ./grid { Cell, Side }

// A cell with less than this in it is only damp, so it doesn't link its neighbors.
pub const least_wet = drink.full / 8

// Every cell of `chain` is wet, and is one of `sources` or a neighbor of an earlier cell. So a wet
// path leads from each of them back to a source.
pub spec fn leads_back(chain: [Cell], sources: [Cell], amounts: [Amount]) -> Bool {
  every at, cell in chain {
    amounts[cell] >= least_wet
      and (sources.has(cell) or any earlier in 0..at { grid.are_neighbors(chain[earlier], cell) })
  }
}

// No wet source is missing from `chain`, and nor is any wet neighbor of a cell in it. So it has
// every cell that a wet path leads to.
pub spec fn is_whole(chain: [Cell], sources: [Cell], amounts: [Amount]) -> Bool {
  sources.all(cell => amounts[cell] < least_wet or chain.has(cell))
    and every cell in chain { has_wet_neighbors_of(cell, chain, amounts) }
}

pub spec fn has_wet_neighbors_of(cell: Cell, chain: [Cell], amounts: [Amount]) -> Bool {
  every other: Cell {
    if grid.are_neighbors(cell, other) and amounts[other] >= least_wet { chain.has(other) }
  }
}

// Connected cells, nearest first. `steps[k]` is how many steps `cells[k]` is from a source.
pub data Body { cells: List<Cell>, steps: List<Size> } where steps.size == cells.size

// The cells that are connected to `sources` through liquid.
pub fn connected_to(sources: [Cell], amounts: [Amount]) -> Body {
  require amounts.size == grid.cell_count

  claim leads_back(result.cells, sources, amounts)
  claim is_whole(result.cells, sources, amounts)
  claim result.steps.first() is none | some(0)

  var found = List<Cell>(), is_found = List.filled(grid.cell_count, false)
  for cell in sources {
    if amounts[cell] < least_wet or is_found[cell] { continue }
    is_found[cell] = true
    found.push(cell)
  }

  var steps: List<Size> = List.filled(found.size, 0), next = 0
  while next < found.size {
    invariant every cell: Cell {
      if is_found[cell] { found.has(cell) }
    }

    invariant every at in 0..next { has_wet_neighbors_of(found[at], found, amounts) }

    for tried, side in Side.all {
      invariant every cell: Cell {
        if is_found[cell] { found.has(cell) }
      }

      invariant every at in 0..next { has_wet_neighbors_of(found[at], found, amounts) }
      invariant every earlier in 0..tried {
        if grid.neighbor(found[next], Side.all[earlier]) is some(cell) {
          amounts[cell] < least_wet or found.has(cell)
        }
      }

      cell = grid.neighbor(found[next], side) else continue
      if amounts[cell] < least_wet or is_found[cell] { continue }
      is_found[cell] = true
      found.push(cell)
      steps.push(steps[next] + 1)
    }

    next += 1
  }

  Body { cells: found, steps }
}

// Sorts these cells into groups that are joined by their sides.
pub fn islands(cells: [Cell]) -> List<List<Cell>> {
  var groups = List<List<Cell>>(), is_left = List.filled(grid.cell_count, false)
  for cell in cells { is_left[cell] = true }
  for first in cells {
    if is_left[first] { groups.push(take_island(first, edit is_left)) }
  }

  groups
}

// Every cell of `chain` is `first` or a neighbor of an earlier cell.
pub spec fn is_joined(chain: [Cell], first: Cell) -> Bool {
  every at, cell in chain {
    cell == first or any earlier in 0..at { grid.are_neighbors(chain[earlier], cell) }
  }
}

// Those of these cells that are joined to `first` by their sides.
pub fn island_of(first: Cell, cells: [Cell]) -> List<Cell> {
  claim is_joined(result, first) and every cell in result { cell == first or cells.has(cell) }

  var is_left = List.filled(grid.cell_count, false)
  for cell in cells {
    invariant every other: Cell { not is_left[other] or cells.has(other) }

    is_left[cell] = true
  }

  take_island(first, edit is_left)
}

fn take_island(first: Cell, edit is_left: [Bool]) -> List<Cell> {
  claim is_joined(result, first) and every cell in result { cell == first or (old is_left)[cell] }

  var island: List<Cell> = [first], next = 0
  is_left[first] = false
  while next < island.size {
    for side in Side.all {
      cell = grid.neighbor(island[next], side) else continue
      if replace(edit is_left[cell], false) { island.push(cell) }
    }

    next += 1
  }

  island
}
