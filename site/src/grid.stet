// The cabin is a rectangle of square cells, numbered in rows from the top left.
import shading { Vec2, vec2 }

pub const width = 144
pub const height = 90
pub const cell_count = width * height

pub type Cell = Int where 0 <= it < cell_count

pub fn cell_at(x: Int, y: Int) -> Cell {
  require 0 <= x < width and 0 <= y < height

  y * width + x
}

pub fn column(cell: Cell) -> Int { cell % width }

pub fn row(cell: Cell) -> Int { cell / width }

pub table Side | x: Int | y: Int {
  left         | -1     | 0
  up           | 0      | -1
  down         | 0      | 1
  right        | 1      | 0
}

pub fn Side.direction(self) -> Vec2 { vec2(F32(@x), F32(@y)) }

// Cells that meet only at a corner aren't neighbors.
pub spec fn are_neighbors(a: Cell, b: Cell) -> Bool {
  (column(a) - column(b)).abs() + (row(a) - row(b)).abs() == 1
}

// It's none past the cabin's edge.
pub fn neighbor(cell: Cell, side: Side) -> Cell? {
  claim if result is some(other) { are_neighbors(cell, other) }
  claim every other: Cell {
    (result == other)
      == (column(other) - column(cell) == side.x and row(other) - row(cell) == side.y)
  }

  (x, y) = (column(cell) + side.x, row(cell) + side.y)
  if 0 <= x < width and 0 <= y < height { cell_at(x, y) } else { none }
}

// Places in the cabin are measured in cells, from its top left corner.
pub fn center(cell: Cell) -> Vec2 { vec2(F32(column(cell)) + 0.5, F32(row(cell)) + 0.5) }

// The cell that has this place in it, or else the nearest one.
pub fn cell_under(place: Vec2) -> Cell {
  cell_at(place.x.to_int_clamped(0, width - 1), place.y.to_int_clamped(0, height - 1))
}

// The cells from one corner of a box to the other, in rows.
fn cells_between(first: Cell, last: Cell) -> List<Cell> {
  claim every cell: Cell {
    result.has(cell)
      == (column(first) <= column(cell) <= column(last) and row(first) <= row(cell) <= row(last))
  }

  var cells = List<Cell>()
  for y in row(first)..row(last) + 1 {
    for x in column(first)..column(last) + 1 {
      invariant every cell: Cell {
        cells.has(cell)
          == (column(first) <= column(cell) <= column(last)
            and row(first) <= row(cell)
            and (row(cell) < y or (row(cell) == y and column(cell) < x)))
      }

      cells.push(cell_at(x, y))
    }
  }

  cells
}

// The cells whose centers are within `radius` of the line from `start` to `end`.
pub fn cells_along(start: Vec2, end: Vec2, radius: F32) -> List<Cell> {
  margin = vec2(radius, radius)
  cells_between(cell_under(start.min(end) - margin), cell_under(start.max(end) + margin))
    .filter(cell => way_to_line(center(cell), start, end).length() <= radius)
}

pub spec fn is_in_cabin(place: Vec2) -> Bool { 0 <= place.x <= width and 0 <= place.y <= height }

pub spec fn is_within(cell: Cell, place: Vec2, radius: F32) -> Bool {
  (center(cell) - place).length() <= radius
}

// The cells whose centers are within `radius` of a place.
pub fn cells_around(place: Vec2, radius: F32) -> List<Cell> {
  claim every cell in result { is_within(cell, place, radius) }
  claim if is_in_cabin(place) and 0 <= radius <= 20 {
    every cell: Cell { result.has(cell) or not is_within(cell, place, radius) }
  }

  prove every cell: Cell {
    if is_in_cabin(place) and 0 <= radius <= 20 and is_within(cell, place, radius) {
      (place.x - radius).to_int_clamped(0, width - 1)
          <= column(cell)
          <= (place.x + radius).to_int_clamped(0, width - 1)
        and (place.y - radius).to_int_clamped(0, height - 1)
          <= row(cell)
          <= (place.y + radius).to_int_clamped(0, height - 1)
    }
  } by {
    legs_are_shorter(center(cell).x - place.x, center(cell).y - place.y, radius)
    is_in_span(column(cell), place.x, radius, width - 1)
    is_in_span(row(cell), place.y, radius, height - 1)
  }

  margin = vec2(radius, radius)
  cells_between(cell_under(place - margin), cell_under(place + margin))
    .filter(cell => (center(cell) - place).length() <= radius)
}

// These two show that a circle's cells lie inside its box. A center is half a cell from the edge,
// so there's a quarter to spare for rounding.
proof fn legs_are_shorter(x: F32, y: F32, radius: F32) {
  require x.abs() <= 200 and y.abs() <= 200 and 0 <= radius <= 20
  require (x * x + y * y).sqrt() <= radius

  claim x.abs() <= radius + 0.25 and y.abs() <= radius + 0.25

  prove x.abs() <= (x * x).sqrt() + 0.1
  prove y.abs() <= (y * y).sqrt() + 0.1
}

proof fn is_in_span(at: Int, middle: F32, radius: F32, last: Int) {
  require 0 <= at <= last < 200 and 0 <= middle <= 200 and 0 <= radius <= 20
  require (F32(at) + 0.5 - middle).abs() <= radius + 0.25

  claim (middle - radius).to_int_clamped(0, last) <= at <= (middle + radius).to_int_clamped(0, last)
}

// The shortest way from a place to a line. It's worked out from differences alone, so that it
// rounds alike in every part of the cabin.
pub fn way_to_line(place: Vec2, start: Vec2, end: Vec2) -> Vec2 {
  (span, from_start) = (end - start, place - start)
  span * shading.saturate(from_start.dot(span) / max(span.length_squared(), 1e-6)) - from_start
}

expect cells_around(vec2(0.0, 0.0), 1.0) == [cell_at(0, 0)]
expect neighbor(cell_at(5, 7), :up) == cell_at(5, 6)
expect neighbor(cell_at(width - 1, 7), :right) is none
