// Says what has become of the drink.
import ./bodies
import ./drink { Amount, Drink, full }
import ./grid { Cell, Side }
import ./vessel { Vessel }

// Liquid is held if it's connected to the lip or clings to a wall, and otherwise it's floating.
pub type Fate = at_lip | stranded | floating

pub data Tally {
  served: Amount = 0,
  drunk: Amount = 0,
  at_lip: Amount = 0,
  stranded: Amount = 0,
  floating: Amount = 0,
}

pub fn Tally.held(self) -> Amount { @at_lip + @stranded }

pub spec fn Tally.adds_up(self) -> Bool { @drunk + @at_lip + @stranded + @floating == @served }

// The fate of the liquid in each cell. A body shares one fate, with the faint fringe around it.
pub fn fates(amounts: [Amount], walls: Vessel, lip: [Cell]) -> List<Fate> {
  require amounts.size == grid.cell_count

  spec at_lip = bodies.connected_to(lip, amounts).cells
  spec on_cup = bodies.connected_to(cells_beside(walls), amounts).cells

  claim result.size == grid.cell_count
  claim every cell: Cell {
    result[cell]
      == if is_in_or_beside(cell, at_lip) {
        Fate.at_lip
      } else if walls.is_beside(cell) or is_in_or_beside(cell, on_cup) {
        Fate.stranded
      } else {
        Fate.floating
      }
  }

  // No body is split between two headings.
  claim every cell: Cell {
    every other: Cell {
      if grid.are_neighbors(cell, other)
          and min(amounts[cell], amounts[other]) >= bodies.least_wet {
        result[cell] == result[other]
      }
    }
  }

  // Liquid that's plain to see is said to be at the lip just if a sip could reach it.
  claim every cell: Cell {
    if amounts[cell] >= bodies.least_wet { (result[cell] == :at_lip) == at_lip.has(cell) }
  }

  var found = List.filled_by(grid.cell_count, cell => if walls.is_beside(cell) {
    Fate.stranded
  } else {
    Fate.floating
  })

  clinging = cells_beside(walls)
  mark(edit found, bodies.connected_to(clinging, amounts).cells, :stranded)
  mark(edit found, bodies.connected_to(lip, amounts).cells, :at_lip)
  found
}

fn cells_beside(walls: Vessel) -> List<Cell> {
  claim every cell: Cell { result.has(cell) == walls.is_beside(cell) }

  var cells = List<Cell>()
  for cell in 0..grid.cell_count {
    if walls.is_beside(cell) { cells.push(cell) }
  }

  cells
}

spec fn is_in_or_beside(cell: Cell, body: [Cell]) -> Bool {
  any other in body { other == cell or grid.are_neighbors(other, cell) }
}

fn mark(edit found: [Fate], body: [Cell], fate: Fate) {
  require found.size == grid.cell_count

  claim every cell: Cell {
    found[cell] == if is_in_or_beside(cell, body) { fate } else { (old found)[cell] }
  }

  for cell in body {
    found[cell] = fate
    for side in Side.all { found[grid.neighbor(cell, side) else cell] = fate }
  }
}

pub spec fn amount_with(fate: Fate, amounts: [Amount], cell_fates: [Fate]) -> Int {
  range_list(0, amounts.size)
    .sum(cell => if cell_fates.get(cell) == fate { amounts[cell] } else { 0 })
}

pub fn Tally.of(liquid: Drink, cell_fates: [Fate]) -> Tally {
  claim result.adds_up()
  claim result.served == liquid.served and result.drunk == liquid.drunk
  claim result.at_lip == amount_with(:at_lip, liquid.amounts, cell_fates)
  claim result.stranded == amount_with(:stranded, liquid.amounts, cell_fates)
  claim result.floating == amount_with(:floating, liquid.amounts, cell_fates)

  var tally = Tally { served: liquid.served, drunk: liquid.drunk }
  for cell, amount in liquid.amounts {
    invariant tally.at_lip + tally.stranded + tally.floating == liquid.amounts[..cell].sum()

    match cell_fates[cell] {
      :at_lip => tally.at_lip += amount
      :stranded => tally.stranded += amount
      :floating => tally.floating += amount
    }
  }

  tally
}

pub const milliliter = 4 * full

// The same in whole milliliters, which still add up, since it's the running totals that are
// rounded.
pub fn Tally.in_milliliters(self) -> Tally {
  claim if @adds_up() { result.adds_up() }
  claim (result.served * milliliter - @served).abs() <= milliliter / 2
  claim (result.drunk * milliliter - @drunk).abs() <= milliliter / 2
  claim (result.floating * milliliter - @floating).abs() < milliliter
  claim (result.at_lip * milliliter - @at_lip).abs() < milliliter
  claim (result.stranded * milliliter - @stranded).abs() < milliliter

  drunk = rounded(@drunk)
  with_floating = rounded(@drunk + @floating)
  with_at_lip = rounded(@drunk + @floating + @at_lip)
  Tally {
    served: rounded(@served),
    drunk,
    floating: with_floating - drunk,
    at_lip: with_at_lip - with_floating,
    stranded: rounded(@drunk + @floating + @at_lip + @stranded) - with_at_lip,
  }
}

fn rounded(amount: Amount) -> Amount { (amount + milliliter / 2) / milliliter }
