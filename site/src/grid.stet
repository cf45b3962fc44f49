// The cabin is a rectangle of square cells, numbered in rows from the top left.
import shading { Vec2, vec2 }

pub const width = 144
pub const height = 90
pub const cell_count = width * height

pub type Cell = Int where 0 <= it < cell_count

pub fn cell_at(x: Int, y: Int) -> Cell {
  require 0 <= x < width and 0 <= y < height

  y * width + x
}

pub fn column(cell: Cell) -> Int { cell % width }

pub fn row(cell: Cell) -> Int { cell / width }

pub table Side | x: Int | y: Int {
  left         | -1     | 0
  up           | 0      | -1
  down         | 0      | 1
  right        | 1      | 0
}

pub fn Side.direction(self) -> Vec2 { vec2(F32(@x), F32(@y)) }

// Cells that meet only at a corner aren't neighbors.
pub spec fn are_neighbors(a: Cell, b: Cell) -> Bool {
  (column(a) - column(b)).abs() + (row(a) - row(b)).abs() == 1
}

// It's none past the cabin's edge.
pub fn neighbor(cell: Cell, side: Side) -> Cell? {
  claim if result is some(other) { are_neighbors(cell, other) }

  (x, y) = (column(cell) + side.x, row(cell) + side.y)
  if 0 <= x < width and 0 <= y < height { cell_at(x, y) } else { none }
}

// Places in the cabin are measured in cells, from its top left corner.
pub fn center(cell: Cell) -> Vec2 { vec2(F32(column(cell)) + 0.5, F32(row(cell)) + 0.5) }

// The cell that has this place in it, or else the nearest one.
pub fn cell_under(place: Vec2) -> Cell {
  cell_at(place.x.to_int_clamped(0, width - 1), place.y.to_int_clamped(0, height - 1))
}

// The cells whose centers are within `radius` of the line from `start` to `end`.
pub fn cells_along(start: Vec2, end: Vec2, radius: F32) -> List<Cell> {
  margin = vec2(radius, radius)
  (first, last) = (cell_under(start.min(end) - margin), cell_under(start.max(end) + margin))
  var cells = List<Cell>()
  for y in row(first)..=row(last) {
    for x in column(first)..=column(last) {
      if way_to_line(center(cell_at(x, y)), start, end).length() <= radius {
        cells.push(cell_at(x, y))
      }
    }
  }

  cells
}

pub fn cells_around(place: Vec2, radius: F32) -> List<Cell> { cells_along(place, place, radius) }

// The shortest way from a place to a line. It's worked out from differences alone, so that it
// rounds alike in every part of the cabin.
pub fn way_to_line(place: Vec2, start: Vec2, end: Vec2) -> Vec2 {
  (span, from_start) = (end - start, place - start)
  span * shading.saturate(from_start.dot(span) / max(span.length_squared(), 1e-6)) - from_start
}

expect cells_around(vec2(0.0, 0.0), 1.0) == [cell_at(0, 0)]
expect neighbor(cell_at(5, 7), :up) == cell_at(5, 6)
expect neighbor(cell_at(width - 1, 7), :right) is none
