// A wall that's drawn through the drink presses it out, slowly enough not to splash.
import ./drink { Amount, Drink, full }
import ./grid { Cell, Side }

// No more than this can be left over when a cell's liquid is split evenly among its neighbors.
const trace = 3

// A new wall's cells are `soft` until the drink has stopped seeping out of them. It can seep
// through no others, so it stays on its own side of the older walls.
pub type Seepage { pub readonly soft: List<Cell> = [] }

pub fn Seepage.new() -> Seepage { Seepage {} }

// Call this when the walls change. Liquid that had no way out gets another chance too.
pub fn Seepage.soften(edit self, was_open: [Bool], is_open: [Bool], amounts: [Amount]) {
  @soft.retain(cell => not is_open[cell])
  for cell in 0..grid.cell_count {
    if is_open[cell] { continue }
    if was_open[cell] or (amounts[cell] > trace and not @soft.has(cell)) { @soft.push(cell) }
  }
}

// Works inward a layer at a time. Each cell gives the same share to every neighbor that's nearer to
// the open, so no side is favored.
pub fn Seepage.tick(edit self, edit liquid: Drink, is_open: [Bool]) {
  if @soft.is_empty() { return }
  var is_nearer = List.filled_by(grid.cell_count, cell => is_open[cell]), has_moved = false
  loop {
    layer = @soft.filter(cell => not is_nearer[cell] and not ways_out(cell, is_nearer).is_empty())
    if layer.is_empty() { break }
    for cell in layer {
      ways = ways_out(cell, is_nearer)
      share = min(liquid.amounts[cell], full / 8) / ways.size
      for way in ways { liquid.shift(cell, way, share) }
      if share > 0 { has_moved = true }
    }

    for cell in layer { is_nearer[cell] = true }
  }

  if not has_moved { @soft.clear() }
}

fn ways_out(cell: Cell, is_nearer: [Bool]) -> List<Cell> {
  Side.all.filter_map(side => grid.neighbor(cell, side)).filter(other => is_nearer[other])
}
