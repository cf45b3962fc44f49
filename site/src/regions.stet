// What it means for a wall to hold. This is only for claims.
import ./bodies
import ./drink { Amount }
import ./grid { Cell }

// Any cells at all, such as those inside a cup.
pub type Region = Set<Cell>

pub spec fn amount_in(region: Region, amounts: [Amount]) -> Int {
  range_list(0, amounts.size).sum(cell => if region.has(cell) { amounts[cell] } else { 0 })
}

pub proof fn one_cell_changes(region: Region, before: [Amount], after: [Amount], changed: Cell) {
  require changed < before.size == after.size
  require every cell in 0..before.size { cell == changed or after[cell] == before[cell] }

  claim amount_in(region, after) - amount_in(region, before)
    == if region.has(changed) { after[changed] - before[changed] } else { 0 }

  prove every size in 0..=before.size {
    range_list(0, size).sum(cell => if region.has(cell) { after[cell] } else { 0 })
        - range_list(0, size).sum(cell => if region.has(cell) { before[cell] } else { 0 })
      == if region.has(changed) and changed < size { after[changed] - before[changed] } else { 0 }
  }
}

// No cell of the region that liquid can be in has such a neighbor outside it.
pub spec fn is_sealed(region: Region, lets_in: [Bool]) -> Bool {
  every cell: Cell {
    every other: Cell {
      if grid.are_neighbors(cell, other)
          and lets_in.get(cell) == true
          and lets_in.get(other) == true {
        region.has(cell) == region.has(other)
      }
    }
  }
}

// Every sealed region has just as much in it as it had.
pub spec fn nothing_leaked(before: [Amount], after: [Amount], lets_in: [Bool]) -> Bool {
  every region: Region {
    if is_sealed(region, lets_in) { amount_in(region, after) == amount_in(region, before) }
  }
}

// The cells that have changed are all inside the region, or all outside it.
pub spec fn changes_only_one_side(region: Region, before: [Amount], after: [Amount]) -> Bool {
  (every cell: Cell { after.get(cell) == before.get(cell) or region.has(cell) })
    or (every cell: Cell { after.get(cell) == before.get(cell) or not region.has(cell) })
}

// A chain of neighbors can't cross the edge of a sealed region.
pub proof fn stays_on_one_side(region: Region, lets_in: [Bool], chain: [Cell], first: Cell) {
  require bodies.is_joined(chain, first) and every cell in chain { lets_in.get(cell) == true }

  claim if is_sealed(region, lets_in) {
    every cell in chain { region.has(cell) == region.has(first) }
  }

  if chain.size > 0 {
    stays_on_one_side(region, lets_in, chain[..chain.size - 1], first)
  }
}
