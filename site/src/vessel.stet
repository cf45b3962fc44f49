// The walls that a person has drawn, and their coatings.
import json { Json }
import shading { Vec2, saturate }
import ./grid { Cell }

// `liking` is how hard a wall pulls on liquid, as a share of how hard more liquid would.
pub table Coat | liking: F32 {
  bare         | 0.6
  loving       | 0.92
  shedding     | 0.2
}

pub Coat is Json

pub type Brush = wall | paint(Coat) | eraser
pub Brush is Json

// One straight piece of a drawing.
pub data Stroke { brush: Brush, start: Vec2, end: Vec2 }
pub Stroke is Json

// A wall is thick enough that liquid on one side can't feel the other side's.
pub const wall_radius: F32 = 1.8

pub table radius(brush: Brush) -> F32 {
  :wall     => wall_radius
  :paint(_) => 6
  :eraser   => 4
}

// The cabin's own padding is this many cells thick. It can't be painted or erased.
pub const hull_cells = 3

// Distances are only kept up to this far from a wall.
pub const far: F32 = 5

// `distances` has each cell's distance from the nearest wall's surface, which is negative inside
// the wall. Keeping that, and not just whether there's a wall, gives slanted walls no steps for the
// liquid to catch on. `is_cut` marks the cells of a wall that lie along an edge that the eraser
// left.
pub type Vessel {
  pub readonly distances: List<F32>,
  pub readonly coats: List<Coat>,
  pub readonly is_cut: List<Bool>,
} where distances.size == coats.size == is_cut.size == grid.cell_count

pub fn Vessel.new(strokes: [Stroke] = []) -> Vessel {
  var vessel = Vessel {
    distances: List.filled(grid.cell_count, far),
    coats: List.filled(grid.cell_count, Coat.bare),
    is_cut: List.filled(grid.cell_count, false),
  }

  for stroke in strokes { vessel.draw(stroke) }
  vessel
}

pub fn Vessel.draw(edit self, stroke: Stroke) {
  // Paint can't open a wall.
  claim if stroke.brush is :paint(_) {
    identical(@distances, old @distances) and @is_cut == old @is_cut
  }

  cells = grid.cells_along(stroke.start, stroke.end, radius(stroke.brush) + far)
  for cell in cells {
    to_brush = grid.way_to_line(grid.center(cell), stroke.start, stroke.end)
    outside_brush = to_brush.length() - radius(stroke.brush)
    match stroke.brush {
      :wall => {
        if outside_brush < @distances[cell] and @distances[cell] > 0 { @coats[cell] = :bare }
        @distances[cell] = min(@distances[cell], outside_brush)
      }
      :paint(coat) => if outside_brush < 0 and @faces(cell, to_brush) { @coats[cell] = coat }
      :eraser => {
        @distances[cell] = max(@distances[cell], -outside_brush)
        if outside_brush <= 1 { @is_cut[cell] = @distances[cell] <= 0 }
      }
    }
  }

  is_partly_hidden =
    stroke.brush == :wall and cells.any(cell => is_hull(cell) and @distances[cell] <= 0)
  if stroke.brush == :eraser or is_partly_hidden { @remeasure(stroke) }
}

// The air around a wall that's been erased, or is behind the padding, still has its distance from
// that wall, so the drink would cling to nothing, and count as held. It's measured again from the
// walls that are in the cabin.
fn Vessel.remeasure(edit self, stroke: Stroke) {
  reach = radius(stroke.brush) + far
  surface = grid.cells_along(stroke.start, stroke.end, reach + far)
    .filter(cell => -1.5 < @distances[cell] <= 0 and not is_hull(cell))
  for cell in grid.cells_along(stroke.start, stroke.end, reach) {
    if is_hull(cell) or not (0 < @distances[cell] < far) { continue }
    var nearest = far
    for wall in surface {
      nearest = min(nearest, (grid.center(wall) - grid.center(cell)).length() + @distances[wall])
    }

    // That's a little rough, so a distance that it bears out is left as it was.
    if nearest == far or nearest > @distances[cell] + 0.25 { @distances[cell] = nearest }
  }
}

// Paint is sprayed, so it misses the far side of a wall, unless the brush is on the wall itself.
fn Vessel.faces(self, cell: Cell, to_brush: Vec2) -> Bool {
  var outward = Vec2.zero()
  for side in grid.Side.all {
    other = grid.neighbor(cell, side) else cell
    outward += side.direction() * @distances[other]
  }

  outward.normalize_or_zero().dot(to_brush) > -2 * wall_radius
}

pub fn is_hull(cell: Cell) -> Bool {
  not (hull_cells <= grid.column(cell) < grid.width - hull_cells
    and hull_cells <= grid.row(cell) < grid.height - hull_cells)
}

// A wall fades into the air over this many cells, half of which are on each side of its surface.
const fading_width: F32 = 1.5

// The shares of wall and of air in a cell that's this far from a wall's surface, which add up to
// 1.0.
fn wall_share(distance: F32) -> F32 { saturate(0.5 - distance / fading_width) }

pub fn air_share(distance: F32) -> F32 { wall_share(-distance) }

// How much of the cell is taken up by wall, from 0.0 to 1.0.
pub fn Vessel.solidity(self, cell: Cell) -> F32 {
  if is_hull(cell) { 1 } else { wall_share(@distances[cell]) }
}

// Whether liquid can enter the cell. A wall that's been shaved may be too thin to fill any cell, so
// its cut edge is closed too.
pub fn Vessel.is_open(self, cell: Cell) -> Bool { @solidity(cell) < 0.9 and not @is_cut[cell] }

// Paint alone is no wall, and nor is one that's been rubbed out, or is hidden behind the padding.
pub fn Vessel.has_wall(self) -> Bool {
  for cell, distance in @distances {
    if distance <= 0 and not is_hull(cell) { return true }
  }

  false
}

// Whether liquid in this cell is touching the vessel.
pub fn Vessel.is_beside(self, cell: Cell) -> Bool { @distances[cell] < 1.5 }

// Liquid doesn't like the cabin's padding at all, so it bounces off.
pub fn Vessel.liking(self, cell: Cell) -> F32 {
  if is_hull(cell) { 0 } else { @coats[cell].liking }
}
