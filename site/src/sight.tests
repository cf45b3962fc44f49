// The walls that the drink feels are the ones that a person sees.
import shading { Vec2, direction, vec2 }
import ./grid { Cell, Side }
import ./vessel { Stroke, Vessel }

// The weight of a cell that's this far away, in the cubic curve that the picture joins them by.
fn weight(offset: F32) -> F32 {
  t = offset.abs()
  if t < 1 { (4 - 6 * t * t + 3 * t.powi(3)) / 6 } else { max(2 - t, 0).powi(3) / 6 }
}

// A plain model of picture/walls.stet, with the padding laid over it.
fn shows_wall(outline: [F32], place: Vec2) -> Bool {
  var distance: F32 = 0
  for cell in grid.cells_around(place, 3) {
    way = grid.center(cell) - place
    distance += weight(way.x) * weight(way.y) * outline[cell]
  }

  distance < 0.1 and not vessel.is_hull(grid.cell_under(place))
}

// A wall, of which the eraser leaves only this much of the upper side.
fn shaved(start: Vec2, end: Vec2, thickness: F32) -> List<Stroke> {
  along = (end - start).normalize_or_zero()
  aside = vec2(-along.y, along.x) * (thickness - vessel.wall_radius + vessel.radius(:eraser))
  [
    Stroke { brush: :wall, start, end },
    Stroke { brush: :eraser, start: start + aside, end: end + aside },
  ]
}

type Percent = Int where 0 <= it <= 100
type Mark = wall | eraser | shaved(Percent)
data Scribble { mark: Mark, start: (Percent, Percent), end: (Percent, Percent) }

// These reach from the open cabin, through the padding of its floor, to beyond that.
fn place_of(offsets: (Percent, Percent)) -> Vec2 {
  vec2(40 + F32(offsets.0) / 5, 92 - F32(offsets.1) / 7)
}

fn Scribble.strokes(self) -> List<Stroke> {
  (start, end) = (place_of(@start), place_of(@end))
  match @mark {
    :wall => [Stroke { brush: :wall, start, end }]
    :eraser => [Stroke { brush: :eraser, start, end }]
    :shaved(percent) => shaved(start, end, F32(percent) / 70)
  }
}

fn cells_in_view() -> List<Cell> {
  grid.cells_around(vec2(50, 85), 18).filter(cell => not vessel.is_hull(cell))
}

test "whatever is drawn and erased, a cell that stops the drink is seen as wall" (
  scribbles: [Scribble; 3],
) {
  walls = Vessel(scribbles.flat_map(it => it.strokes()))
  outline = walls.outline()
  for cell in cells_in_view() {
    expect walls.is_open(cell) or shows_wall(outline, grid.center(cell))
  }
}

test "whatever is drawn and erased, the drink touches the cup only near a wall that's seen" (
  scribbles: [Scribble; 3],
) {
  walls = Vessel(scribbles.flat_map(it => it.strokes()))
  outline = walls.outline()
  for cell in cells_in_view().filter(it => walls.is_beside(it)) {
    expect grid.cells_along(grid.center(cell), grid.center(cell), 3.2).any(
      near => [-0.45, 0.0, 0.45].any(y => shows_wall(outline, grid.center(near) + vec2(0, F32(y))))
    )
  }
}

test "whatever is drawn and erased, a cup counts as having a wall if one is seen" (
  scribbles: [Scribble; 3],
) {
  walls = Vessel(scribbles.flat_map(it => it.strokes()))
  outline = walls.outline()
  expect walls.has_wall() or not cells_in_view().any(cell => shows_wall(outline, grid.center(cell)))
}

test "paint is no wall, and nor is one that's been rubbed out, or is behind the padding" {
  wall = Stroke { brush: :wall, start: vec2(30, 70), end: vec2(90, 70) }
  expect Vessel([wall]).has_wall() and Vessel(shaved(wall.start, wall.end, 0.5)).has_wall()
  expect not Vessel().has_wall()
  expect not Vessel([Stroke { ..wall, brush: :paint(:loving) }]).has_wall()
  expect not Vessel([wall, Stroke { ..wall, brush: :eraser }]).has_wall()
  expect not Vessel([Stroke { ..wall, start: vec2(30, 89), end: vec2(90, 89) }]).has_wall()
}

test "a shaved wall looks unbroken if it holds, and shows a gap if it leaks" (
  thickness: Percent,
  slope: Percent,
  shift: Percent,
) {
  (along, middle) = (direction(F32(slope) / 60), vec2(72, 45.003 + F32(shift) / 100))
  (across, kept) = (vec2(-along.y, along.x), F32(thickness) / 70)
  walls = Vessel(shaved(middle - along * 20, middle + along * 20, kept))
  outline = walls.outline()

  // The drink can cross where two open cells meet across the middle of what's left.
  core = middle + across * (kept / 2 - vessel.wall_radius)
  var crossings = List<F32>()
  for cell in grid.cells_around(core, 15) {
    for side in Side.all {
      other = grid.neighbor(cell, side) else continue
      (from, to) = (grid.center(cell) - core, grid.center(other) - core)
      if from.dot(across) <= 0 < to.dot(across) and walls.is_open(cell) and walls.is_open(other) {
        crossings.push(from.mix(to, 0.5).dot(along))
      }
    }
  }

  gaps = List.filled_by(121, k => F32(k) / 4 - 15).filter(at => every k in -5..=5 {
    not shows_wall(outline, core + along * at + across * (F32(k) / 5))
  })

  expect crossings.all(at => at.abs() > 12 or gaps.any(gap => (gap - at).abs() < 1))
  expect gaps.all(gap => gap.abs() > 12 or crossings.any(at => (gap - at).abs() < 2))
}
