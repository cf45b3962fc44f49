// The drink is tinted by its fate, to match the figures, and fades from one tint to the next.
import shading
import ../bodies
import ../cabin { Cabin }
import ../sight/film
import ../grid { Cell, Side }
import ../tally { Fate }

table tint_of(fate: Fate) -> F32 {
  :floating => -1
  :stranded => 0
  :at_lip   => 1
}

pub fn new() -> List<F32> { List.filled(grid.cell_count, tint_of(:stranded)) }

pub fn fade(edit tints: [F32], room: Cabin) {
  amounts = room.liquid.amounts
  usual = mean_tint(tints, amounts)
  for cell, fate in room.fates() {
    if amounts[cell] >= bodies.least_wet or film.is_in(room, cell) {
      tints[cell] = shading.mix(tints[cell], tint_of(fate), 0.1)
    } else if amounts[cell] > 0 {
      // A cell that's filling starts with the tint of the liquid that's on its way.
      tints[cell] = tints[fullest_beside(cell, amounts)]
    } else {
      tints[cell] = usual
    }
  }
}

fn mean_tint(tints: [F32], amounts: [Int]) -> F32 {
  var sum: F32 = 0, count: F32 = 0
  for cell, amount in amounts {
    if amount < bodies.least_wet { continue }
    sum += tints[cell]
    count += 1
  }

  sum / max(count, 1)
}

fn fullest_beside(cell: Cell, amounts: [Int]) -> Cell {
  var fullest = cell
  for side in Side.all {
    other = grid.neighbor(cell, side) else continue
    if amounts[other] > amounts[fullest] { fullest = other }
  }

  fullest
}
