// Finds bodies of liquid, which are chains of wet cells.
import ./drink { Amount }
import ./grid { Cell, Side }

// A cell with less than this in it is too faint to see, so it doesn't link its neighbors.
pub const least_wet = drink.full / 8

// Every cell of `chain` is wet, and is one of `sources` or a neighbor of an earlier cell. So a wet
// path leads from each of them back to a source.
pub spec fn leads_back(chain: [Cell], sources: [Cell], amounts: [Amount]) -> Bool {
  every at, cell in chain {
    amounts[cell] >= least_wet
      and (sources.has(cell) or any earlier in 0..at { grid.are_neighbors(chain[earlier], cell) })
  }
}

// The cells that are connected to `sources` through liquid, nearest first.
pub fn connected_to(sources: [Cell], amounts: [Amount]) -> List<Cell> {
  require amounts.size == grid.cell_count

  claim leads_back(result, sources, amounts)
  claim every cell in sources { amounts[cell] < least_wet or result.has(cell) }

  var found = List<Cell>(), is_found = List.filled(grid.cell_count, false)
  for cell in sources {
    if amounts[cell] < least_wet or is_found[cell] { continue }
    is_found[cell] = true
    found.push(cell)
  }

  var next = 0
  while next < found.size {
    for side in Side.all {
      cell = grid.neighbor(found[next], side) else continue
      if amounts[cell] < least_wet or is_found[cell] { continue }
      is_found[cell] = true
      found.push(cell)
    }

    next += 1
  }

  found
}
