import ./samples { no_limit }
import ./tally

fn with_full_cells(places: [(Int, Int)]) -> Drink {
  var drink = Drink()
  for (x, y) in places { drink.serve(grid.cell_at(x, y), full) }
  drink
}

fn amount_at(drink: Drink, x: Int, y: Int) -> Int { drink.amounts[grid.cell_at(x, y)] }

const lip = [grid.cell_at(10, 10)]

test "a sip follows liquid round a bend, but not across a gap or a corner" {
  var drink = with_full_cells([(10, 10), (11, 10), (11, 11), (12, 12), (8, 10)])
  drink.sip(lip, no_limit)
  expect amount_at(drink, 11, 11) == full - full / 8
  expect amount_at(drink, 12, 12) == full and amount_at(drink, 8, 10) == full
  expect drink.drunk == 3 * (full / 8)
}

test "a dry lip gives nothing, however near the drink is" {
  var drink = with_full_cells([(11, 10), (9, 10)])
  drink.sip(lip, no_limit)
  expect drink.drunk == 0
}

test "a faint trace doesn't connect the drink to the lip" {
  var drink = with_full_cells([(10, 10), (12, 10)])
  drink.serve(grid.cell_at(11, 10), full / 20)
  drink.sip(lip, no_limit)
  expect amount_at(drink, 12, 10) == full
}

test "a cell is wet from exactly an eighth full" {
  (amount, is_wet) = each((full / 8 - 1, false), (full / 8, true))
  var drink = Drink()
  drink.serve(lip[0], amount)
  drink.sip(lip, no_limit)
  expect (drink.drunk > 0) == is_wet
}

test "a sip takes from the near end of a long body" {
  var drink = with_full_cells(List.filled_by(100, k => (10 + k, 10)))
  drink.sip(lip, no_limit)
  expect amount_at(drink, 12, 10) < full and amount_at(drink, 100, 10) == full
}

test "cells that are equally far from the lip share the last of a sip's reach" {
  // A lip of one full cell draws on five. That's itself, two neighbors, and two of the next four.
  near = [(10, 10), (9, 10), (11, 10)]
  next = [(8, 10), (12, 10), (9, 9), (11, 11)]
  var drink = with_full_cells(near[..] + next + [(13, 10)])
  drink.sip(lip, no_limit)
  for (x, y) in near { expect amount_at(drink, x, y) == full - full / 8 }
  for (x, y) in next { expect amount_at(drink, x, y) == full - full / 16 }
  expect drink.drunk == 5 * (full / 8)
}

test "the end of one row isn't connected to the start of the next" {
  var drink = with_full_cells([(grid.width - 1, 10), (0, 11)])
  drink.sip([grid.cell_at(grid.width - 1, 10)], no_limit)
  expect amount_at(drink, 0, 11) == full
}

test "at its limit, a sip takes the same part of what each cell would have given" {
  var drink = with_full_cells([(10, 10), (11, 10)])
  drink.serve(grid.cell_at(9, 10), full / 2)
  drink.sip(lip, full / 8 + full / 32)
  expect amount_at(drink, 10, 10) == amount_at(drink, 11, 10) == full - full / 16
  expect amount_at(drink, 9, 10) == full / 2 - full / 32
}

test "a sip takes nothing once it has less than a hundredth of a milliliter of room" {
  (limit, drunk) = each((0, 0), (41_942, 0), (41_943, 41_943))
  var drink = with_full_cells([(10, 10)])
  drink.sip(lip, limit)
  expect drink.drunk == drunk
}

test "a sip stops at its limit even if the whole pouch has been squashed into one cell" {
  var drink = Drink()
  drink.serve(lip[0], 500 * tally.milliliter)
  drink.sip(lip, 30 * tally.milliliter - 1)
  expect drink.drunk == 30 * tally.milliliter - 1
}

type Fill = Int where 0 <= it <= 20
type Percent = Int where 0 <= it <= 120

test "a sip with room draws as one with no limit does, and one without stops just short" (
  fills: [Fill; 25],
  percent: Percent,
) {
  var drink = Drink()
  for k, fill in fills {
    drink.serve(grid.cell_at(8 + k % 5, 8 + k / 5), fill * full / 17)
  }

  var free = copy drink
  ring = [grid.cell_at(10, 10), grid.cell_at(11, 10), grid.cell_at(10, 11)]
  free.sip(ring, no_limit)
  limit = free.drunk * percent / 100
  drink.sip(ring, limit)
  if limit >= max(free.drunk, tally.milliliter / 100) {
    expect drink == free
  } else {
    expect 0 <= limit - drink.drunk < tally.milliliter / 100
  }
}
