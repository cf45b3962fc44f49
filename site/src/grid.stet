// The cabin is a rectangle of square cells, numbered in rows from the top left.

pub const width = 144
pub const height = 90
pub const cell_count = width * height

pub type Cell = Int where 0 <= it < cell_count

pub fn cell_at(x: Int, y: Int) -> Cell {
  require 0 <= x < width and 0 <= y < height

  y * width + x
}

pub fn column(cell: Cell) -> Int { cell % width }

pub fn row(cell: Cell) -> Int { cell / width }

pub table Side | x: Int | y: Int {
  left  | -1 | 0
  up    | 0  | -1
  down  | 0  | 1
  right | 1  | 0
}

// Cells that meet only at a corner aren't neighbors.
pub spec fn are_neighbors(a: Cell, b: Cell) -> Bool {
  (column(a) - column(b)).abs() + (row(a) - row(b)).abs() == 1
}

// It's none past the cabin's edge.
pub fn neighbor(cell: Cell, side: Side) -> Cell? {
  claim if result is some(other) { are_neighbors(cell, other) }

  (x, y) = (column(cell) + side.x, row(cell) + side.y)
  if 0 <= x < width and 0 <= y < height { cell_at(x, y) } else { none }
}

expect neighbor(cell_at(5, 7), :up) == cell_at(5, 6)
expect neighbor(cell_at(width - 1, 7), :right) is none
