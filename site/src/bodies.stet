// Finds bodies of liquid, which are chains of wet cells.
import ./drink { Amount }
import ./grid { Cell, Side }

// A cell with less than this in it is too faint to see, so it doesn't link its neighbors.
pub const least_wet = drink.full / 8

// Every cell of `chain` is wet, and is one of `sources` or a neighbor of an earlier cell. So a wet
// path leads from each of them back to a source.
pub spec fn leads_back(chain: [Cell], sources: [Cell], amounts: [Amount]) -> Bool {
  every at, cell in chain {
    amounts[cell] >= least_wet
      and (sources.has(cell) or any earlier in 0..at { grid.are_neighbors(chain[earlier], cell) })
  }
}

// Connected cells, nearest first. `steps[k]` is how many steps `cells[k]` is from a source.
pub data Body { cells: List<Cell>, steps: List<Size> } where steps.size == cells.size

// The cells that are connected to `sources` through liquid.
pub fn connected_to(sources: [Cell], amounts: [Amount]) -> Body {
  require amounts.size == grid.cell_count

  claim leads_back(result.cells, sources, amounts)
  claim every cell in sources { amounts[cell] < least_wet or result.cells.has(cell) }
  claim result.steps.first() is none | some(0)

  var found = List<Cell>(), is_found = List.filled(grid.cell_count, false)
  for cell in sources {
    if amounts[cell] < least_wet or is_found[cell] { continue }
    is_found[cell] = true
    found.push(cell)
  }

  var steps: List<Size> = List.filled(found.size, 0), next = 0
  while next < found.size {
    for side in Side.all {
      cell = grid.neighbor(found[next], side) else continue
      if amounts[cell] < least_wet or is_found[cell] { continue }
      is_found[cell] = true
      found.push(cell)
      steps.push(steps[next] + 1)
    }

    next += 1
  }

  Body { cells: found, steps }
}

// Sorts these cells into groups that are joined by their sides.
pub fn islands(cells: [Cell]) -> List<List<Cell>> {
  var groups = List<List<Cell>>(), is_left = List.filled(grid.cell_count, false)
  for cell in cells { is_left[cell] = true }
  for first in cells {
    if is_left[first] { groups.push(take_island(first, edit is_left)) }
  }

  groups
}

fn take_island(first: Cell, edit is_left: [Bool]) -> List<Cell> {
  var island: List<Cell> = [first], next = 0
  is_left[first] = false
  while next < island.size {
    for side in Side.all {
      cell = grid.neighbor(island[next], side) else continue
      if replace(edit is_left[cell], false) { island.push(cell) }
    }

    next += 1
  }

  island
}
