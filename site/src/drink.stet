// Where the drink is. Other modules can change a Drink only through these methods, so its rules
// hold whatever they do.
import ./bodies
import ./grid { Cell }
import ./regions { Region, amount_in }
import ./sips

// Liquid is counted in whole units, and this many fill a cell.
pub const full = 1_048_576

pub type Amount = Int where it >= 0

// Whatever has been served is either in a cell or has been drunk.
pub type Drink {
  pub readonly amounts: List<Amount>,
  pub readonly served: Amount = 0,
  pub readonly drunk: Amount = 0,
} where amounts.size == grid.cell_count
  claim @amounts.sum() + @drunk == @served

pub fn Drink.new() -> Drink {
  claim result.served == 0

  Drink { amounts: List.filled(grid.cell_count, 0) }
}

pub fn Drink.serve(edit self, cell: Cell, amount: Amount) {
  claim @served == old @served + amount and @drunk == old @drunk
  claim @amounts == (old @amounts).with_item_at(cell, (old @amounts)[cell] + amount)

  @amounts[cell] += amount
  @served += amount
}

pub fn Drink.shift(edit self, from: Cell, to: Cell, amount: Amount) {
  require amount <= @amounts[from]

  claim @served == old @served and @drunk == old @drunk
  claim amount > 0 or @amounts == old @amounts
  claim every region: Region {
    if region.has(from) == region.has(to) {
      amount_in(region, @amounts) == amount_in(region, old @amounts)
    }
  }

  @amounts[from] -= amount
  spec between = @amounts
  @amounts[to] += amount
  prove every region: Region {
    if region.has(from) == region.has(to) {
      amount_in(region, @amounts) == amount_in(region, old @amounts)
    }
  } by {
    // The region loses at one cell just what it gains at the other.
    regions.one_cell_changes(region, old @amounts, between, from)
    regions.one_cell_changes(region, between, @amounts, to)
  }
}

// A sip draws on at most this many cells' worth, and takes one part in `sip_share` from each.
const most_sipped_cells = 48
const sip_share = 8

// One moment of a sip, which takes no more than `limit`.
pub fn Drink.sip(edit self, lip: [Cell], limit: Amount) {
  spec connected = bodies.connected_to(lip, old @amounts).cells
  spec wanted = (old self).draws(lip)

  // Only liquid that's connected to the lip is taken.
  claim bodies.leads_back(connected, lip, old @amounts) and every cell in 0..grid.cell_count {
    connected.has(cell) or @amounts[cell] == (old @amounts)[cell]
  }

  claim every cell in 0..grid.cell_count { @amounts[cell] <= (old @amounts)[cell] }
  claim @served == old @served

  // A dry lip gives nothing, and a wet one always gives something, if there's room.
  claim (@drunk > old @drunk)
    == (limit >= sips.least_room and any cell in lip { (old @amounts)[cell] >= bodies.least_wet })

  // It never goes over the limit, and the limit changes nothing until it's all but reached.
  claim 0 <= @drunk - old @drunk <= limit
  claim limit - (@drunk - old @drunk) < sips.least_room
    or every cell: Cell { @amounts[cell] == (old @amounts)[cell] - wanted[cell] }

  draws = @draws(lip)
  whole = draws.sum()
  if whole == 0 or limit < sips.least_room { return }
  allowed = min(whole, limit)

  // If there isn't room for it all, each cell gives its share, rounded down, so that no side is
  // favored.
  for cell, draw in draws {
    // Rounding loses less than a unit for each cell.
    invariant (@drunk - old @drunk) * whole <= allowed * draws[..cell].sum()
    invariant (@drunk - old @drunk + cell) * whole >= allowed * draws[..cell].sum()
    invariant if allowed == whole { @drunk - old @drunk == draws[..cell].sum() }
    invariant every other: Cell {
      @amounts[other]
        == (old @amounts)[other] - if other < cell { draws[other] * allowed / whole } else { 0 }
    }

    if draw == 0 { continue }
    taken = draw * allowed / whole
    @amounts[cell] -= taken
    @drunk += taken
  }
}

// What each cell gives to one moment of a sip, if there's room for it all. That's from the liquid
// that's nearest to the lip. The rest has to flow there.
fn Drink.draws(self, lip: [Cell]) -> List<Amount> {
  spec connected = bodies.connected_to(lip, @amounts).cells

  claim result.size == grid.cell_count and bodies.leads_back(connected, lip, @amounts)
  claim every cell: Cell { connected.has(cell) or result[cell] == 0 }
  claim (result.sum() > 0) == (any cell in lip { @amounts[cell] >= bodies.least_wet })

  reached = bodies.connected_to(lip, @amounts)
  var draws: List<Amount> = List.filled(grid.cell_count, 0)

  // A lip that's barely wet draws on few cells, so the drink isn't torn away from it.
  reach = min(lip.count(cell => @amounts[cell] >= full / 2) * 4 + 1, most_sipped_cells)

  // Cells that are equally far away share what's left of the reach, so that no side is favored.
  nearest = reached.steps[..min(reached.steps.size, reach)]
  farthest = nearest.last() else return draws
  room = nearest.count(steps => steps == farthest)
  tied = reached.steps.count(steps => steps == farthest)
  for at, cell in reached.cells {
    invariant if at == 0 { draws.sum() == 0 } else { draws[reached.cells[0]] > 0 }

    if reached.steps[at] > farthest { break }
    whole = @amounts[cell] / sip_share
    draws[cell] = if reached.steps[at] < farthest { whole } else { part_of(whole, room, tied) }
  }

  draws
}

fn part_of(whole: Amount, share: Int, out_of: Int) -> Amount {
  require 0 < share <= out_of

  claim result <= whole and (result > 0) == (whole > 0)

  (whole * share).ceil_div(out_of)
}
