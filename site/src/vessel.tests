import shading { vec2 }
import ./samples { Patch, Scribble }

const wall = Stroke { brush: :wall, start: vec2(20, 40), end: vec2(60, 40) }

fn dab(brush: Brush, x: F32, y: F32) -> Stroke {
  Stroke { brush, start: vec2(x, y), end: vec2(x, y) }
}

// The coats on the wall's upper and lower sides.
fn coats_at(vessel: Vessel, x: Int) -> (Coat, Coat) {
  (vessel.coats[grid.cell_at(x, 38)], vessel.coats[grid.cell_at(x, 41)])
}

test "a wall closes the cells along it, and the eraser opens them again" {
  vessel = Vessel([wall, dab(:eraser, 40, 40)])
  expect not vessel.is_open(grid.cell_at(30, 40))
  expect vessel.is_open(grid.cell_at(30, 43)) and vessel.is_open(grid.cell_at(40, 40))
}

test "paint from one side coats just that side, and just near the brush" {
  vessel = Vessel([wall, dab(:paint(:loving), 40, 36.5)])
  expect coats_at(vessel, 40) == (:loving, :bare)
  expect coats_at(vessel, 50) == (:bare, :bare)
}

test "paint on the wall itself coats both sides" {
  expect coats_at(Vessel([wall, dab(:paint(:shedding), 40, 40)]), 40) == (:shedding, :shedding)
}

test "a new wall is bare, even where the air was painted" {
  expect coats_at(Vessel([dab(:paint(:loving), 40, 40), wall]), 40) == (:bare, :bare)
}

test "the cabin's padding can't be erased or painted" {
  vessel = Vessel([dab(:eraser, 1, 40), dab(:paint(:loving), 1, 40)])
  expect not vessel.is_open(grid.cell_at(2, 40)) and vessel.liking(grid.cell_at(2, 40)) == 0
}

const across_the_wall = Patch { corner: vec2(40, 30), steps_per_cell: vec2(5, 5) }

test "whatever is drawn and erased, liquid touches the cup just where there's a wall to see" (
  scribbles: [Scribble; 5],
) {
  vessel = Vessel([wall][..] + across_the_wall.strokes_of(scribbles))
  for cell in grid.cells_around(vec2(50, 40), 22) {
    walled = grid.cells_around(grid.center(cell), 3.2).filter(other => vessel.distances[other] <= 0)
    if walled.is_empty() {
      expect not vessel.is_beside(cell) and vessel.solidity(cell) == 0
    }

    if walled.any(other => (grid.center(other) - grid.center(cell)).length() <= 1) {
      expect vessel.is_beside(cell)
    }
  }
}
