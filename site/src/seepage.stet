// A wall that's drawn through the drink presses it out, slowly enough not to splash.
import ./drink { Amount, Drink, full }
import ./grid { Cell, Side }
import ./regions { nothing_leaked }

// No more than this can be left over when a cell's liquid is split evenly among its neighbors.
const trace = 3

// A new wall's cells are `soft` until the drink has stopped seeping out of them. It can seep
// through no others, so it stays on its own side of the older walls.
pub type Seepage { pub readonly soft: List<Cell> = [] }

pub fn Seepage.new() -> Seepage { Seepage {} }

// Call this when the walls change. Liquid that had no way out gets another chance too.
pub fn Seepage.soften(edit self, was_open: [Bool], is_open: [Bool], amounts: [Amount]) {
  require was_open.size == amounts.size == grid.cell_count

  // A dry wall that has set never goes soft again.
  claim every cell in @soft { (old @soft).has(cell) or was_open[cell] or amounts[cell] > 0 }

  @soft.retain(cell => not is_open[cell])
  for cell in 0..grid.cell_count {
    if is_open[cell] { continue }
    if was_open[cell] or (amounts[cell] > trace and not @soft.has(cell)) { @soft.push(cell) }
  }
}

// For each cell, whether liquid can pass through it.
pub spec fn Seepage.lets_in(self, is_open: [Bool]) -> [Bool] {
  range_list(0, grid.cell_count).map(cell => is_open.get(cell) == true or @soft.has(cell))
}

// Works inward a layer at a time. Each cell gives the same share to every neighbor that's nearer to
// the open, so no side is favored.
pub fn Seepage.tick(edit self, edit liquid: Drink, is_open: [Bool]) {
  claim nothing_leaked(old liquid.amounts, liquid.amounts, (old self).lets_in(is_open))
  claim @soft.is_empty() or @soft == old @soft

  // A wall that wasn't drawn through the drink sets at once.
  claim if (old @soft).all(cell => (old liquid.amounts)[cell] == 0) { @soft.is_empty() }

  if @soft.is_empty() { return }
  var is_nearer = List.filled_by(grid.cell_count, cell => is_open[cell]), has_moved = false
  spec lets_in = @lets_in(is_open)
  spec is_dry = @soft.all(cell => liquid.amounts[cell] == 0)
  loop {
    invariant nothing_leaked(old liquid.amounts, liquid.amounts, lets_in)
    invariant if is_dry {
      not has_moved and every wet in @soft { liquid.amounts[wet] == 0 }
    }

    invariant every near: Cell {
      if is_nearer[near] { lets_in[near] }
    }

    layer = @soft.filter(cell => not is_nearer[cell] and not ways_out(cell, is_nearer).is_empty())
    if layer.is_empty() { break }
    for cell in layer {
      invariant nothing_leaked(old liquid.amounts, liquid.amounts, lets_in)

      ways = ways_out(cell, is_nearer)
      share = min(liquid.amounts[cell], full / 8) / ways.size
      for way in ways {
        invariant nothing_leaked(old liquid.amounts, liquid.amounts, lets_in)

        liquid.shift(cell, way, share)
      }

      if share > 0 { has_moved = true }
    }

    for cell in layer { is_nearer[cell] = true }
  }

  if not has_moved { @soft.clear() }
}

fn ways_out(cell: Cell, is_nearer: [Bool]) -> List<Cell> {
  claim every way in result { grid.are_neighbors(cell, way) and is_nearer[way] }

  Side.all.filter_map(side => grid.neighbor(cell, side)).filter(other => is_nearer[other])
}
