// The walls that the drink feels are the ones that a person sees, and so is the drink that's
// counted.
import shading { Vec2, direction, vec2 }
import ./bodies
import ./cabin { Cabin }
import ./design { Design }
import ./drink { full }
import ./grid { Cell, Side }
import ./picture/fields
import ./picture/station
import ./picture/water
import ./samples { Patch, Percent, Scribble, coated_walls, no_limit, shaved_wall }
import ./sight/film
import ./sight/outlines
import ./tally { milliliter }
import ./vessel { Coat, Stroke, Vessel }

// The weight of a cell that's this far away, in the cubic curve that the picture joins them by.
fn weight(offset: F32) -> F32 {
  t = offset.abs()
  if t < 1 { (4 - 6 * t * t + 3 * t.powi(3)) / 6 } else { max(2 - t, 0).powi(3) / 6 }
}

fn curve_through(values: [F32], place: Vec2) -> F32 {
  var sum: F32 = 0
  for cell in grid.cells_around(place, 3) {
    way = grid.center(cell) - place
    sum += weight(way.x) * weight(way.y) * values[cell]
  }

  sum
}

// A plain model of picture/walls.stet.
fn draws_wall(outline: [F32], place: Vec2) -> Bool { curve_through(outline, place) < 0.1 }

// The same, with the padding laid over it.
fn shows_wall(outline: [F32], place: Vec2) -> Bool {
  draws_wall(outline, place) and not vessel.is_hull(grid.cell_under(place))
}

// This reaches up from beyond the padding of the cabin's floor, through that, into the open.
const by_the_floor = Patch { corner: vec2(40, 92), steps_per_cell: vec2(5, -7) }

fn cells_in_view() -> List<Cell> {
  grid.cells_around(vec2(50, 85), 18).filter(cell => not vessel.is_hull(cell))
}

test "whatever is drawn and erased, a cell that stops the drink is seen as wall" (
  scribbles: [Scribble; 3],
) {
  walls = Vessel(by_the_floor.strokes_of(scribbles))
  outline = outlines.of(walls)
  for cell in cells_in_view() {
    expect walls.is_open(cell) or shows_wall(outline, grid.center(cell))
  }
}

test "whatever is drawn and erased, the drink touches the cup only near a wall that's seen" (
  scribbles: [Scribble; 3],
) {
  walls = Vessel(by_the_floor.strokes_of(scribbles))
  outline = outlines.of(walls)
  for cell in cells_in_view().filter(it => walls.is_beside(it)) {
    expect grid.cells_along(grid.center(cell), grid.center(cell), 3.2).any(
      near => [-0.45, 0.0, 0.45].any(y => shows_wall(outline, grid.center(near) + vec2(0, F32(y))))
    )
  }
}

test "whatever is drawn and erased, a cup counts as having a wall if one is seen" (
  scribbles: [Scribble; 3],
) {
  walls = Vessel(by_the_floor.strokes_of(scribbles))
  outline = outlines.of(walls)
  expect walls.has_wall() or not cells_in_view().any(cell => shows_wall(outline, grid.center(cell)))
}

test "paint is no wall, and nor is one that's been rubbed out, or is behind the padding" {
  wall = Stroke { brush: :wall, start: vec2(30, 70), end: vec2(90, 70) }
  expect Vessel([wall]).has_wall() and Vessel(shaved_wall(wall.start, wall.end, 0.5)).has_wall()
  expect not Vessel().has_wall()
  expect not Vessel([Stroke { ..wall, brush: :paint(:loving) }]).has_wall()
  expect not Vessel([wall, Stroke { ..wall, brush: :eraser }]).has_wall()
  expect not Vessel([Stroke { ..wall, start: vec2(30, 89), end: vec2(90, 89) }]).has_wall()
}

test "a shaved wall looks unbroken if it holds, and shows a gap if it leaks" (
  thickness: Percent,
  slope: Percent,
  shift: Percent,
) {
  (along, middle) = (direction(F32(slope) / 60), vec2(72, 45.003 + F32(shift) / 100))
  (across, kept) = (vec2(-along.y, along.x), F32(thickness) / 70)
  walls = Vessel(shaved_wall(middle - along * 20, middle + along * 20, kept))
  outline = outlines.of(walls)

  // The drink can cross where two open cells meet across the middle of what's left.
  core = middle + across * (kept / 2 - vessel.wall_radius)
  var crossings = List<F32>()
  for cell in grid.cells_around(core, 15) {
    for side in Side.all {
      other = grid.neighbor(cell, side) else continue
      (from, to) = (grid.center(cell) - core, grid.center(other) - core)
      if from.dot(across) <= 0 < to.dot(across) and walls.is_open(cell) and walls.is_open(other) {
        crossings.push(from.mix(to, 0.5).dot(along))
      }
    }
  }

  gaps = List.filled_by(121, k => F32(k) / 4 - 15).filter(at => every k in -5..=5 {
    not shows_wall(outline, core + along * at + across * (F32(k) / 5))
  })

  expect crossings.all(at => at.abs() > 12 or gaps.any(gap => (gap - at).abs() < 1))
  expect gaps.all(gap => gap.abs() > 12 or crossings.any(at => (gap - at).abs() < 2))
}

// ## What's sealed

// The picture of a square of the cabin that's 18 cells wide, with a dot at each quarter of a cell.
// The dots are numbered as cells are, so that `bodies` can sort them into islands.
data Closeup { middle: Vec2, is_air: List<Bool> }

fn Closeup.of(walls: Vessel, middle: Vec2) -> Closeup {
  outline = outlines.of(walls)
  is_air = List.filled_by(grid.cell_count, dot => {
    offset = (grid.center(dot) - vec2(36.5, 36.5)) / 4
    is_near(offset, 9)
      and station.from_room(middle + offset) <= 0
      and not draws_wall(outline, middle + offset)
  })

  Closeup { middle, is_air }
}

fn is_near(offset: Vec2, reach: F32) -> Bool { max(offset.x.abs(), offset.y.abs()) <= reach }

fn Closeup.dot_on(self, cell: Cell) -> Cell {
  grid.cell_under((grid.center(cell) - @middle) * 4 + vec2(36.5, 36.5))
}

// A hairline is no gap, so this wants air for a quarter of a cell on every side.
fn Closeup.is_plainly_air(self, dot: Cell) -> Bool {
  @is_air[dot] and Side.all.all(side => @is_air[grid.neighbor(dot, side) else dot])
}

fn cells_where(is_wanted: fn(Cell) -> Bool) -> List<Cell> {
  List.filled_by(grid.cell_count, cell => Cell(cell)).filter(is_wanted)
}

// Whether any two of these are in different islands.
fn are_parted(some_cells: [Cell], islands: [List<Cell>]) -> Bool {
  islands.count(island => some_cells.any(cell => island.has(cell))) > 1
}

// A way through is looked for in a small square, and then must be found again in a larger one. So
// going the long way round a wall doesn't count.
fn expect_sealed_just_as_seen(strokes: [Stroke], middle: Vec2) {
  walls = Vessel(strokes)
  seen = Closeup.of(walls, grid.center(grid.cell_under(middle)))
  open = cells_where(cell => walls.is_open(cell) and is_near(grid.center(cell) - seen.middle, 9))
  inner = open.filter(cell => is_near(grid.center(cell) - seen.middle, 6))

  // Wherever the drink can go, the eye can follow.
  plain_air = bodies.islands(cells_where(dot => seen.is_plainly_air(dot)))
  for island in bodies.islands(inner) {
    in_the_open = island.filter(cell => walls.distances[cell] >= 1)
    expect not are_parted(in_the_open.map(cell => seen.dot_on(cell)), plain_air)
  }

  // Wherever the eye can go, so can the drink.
  ways = bodies.islands(open)
  inner_air =
    cells_where(dot => seen.is_air[dot] and is_near(grid.center(dot) - vec2(36.5, 36.5), 24))
  for air in bodies.islands(inner_air) {
    expect not are_parted(inner.filter(cell => air.has(seen.dot_on(cell))), ways)
  }
}

fn turned(percent: Percent) -> Vec2 { direction(F32(percent) * 0.0628) }

fn off_the_grid(place: Vec2, shift: (Percent, Percent)) -> Vec2 {
  place + vec2(F32(shift.0), F32(shift.1)) / 100
}

// A long wall that ends at this place, or runs on through it.
data Arm { heading: Percent, runs_on: Bool }

fn Arm.at(self, place: Vec2) -> Stroke {
  along = turned(@heading) * 20
  Stroke { brush: :wall, start: place + along, end: if @runs_on { place - along } else { place } }
}

test "two walls that nearly meet, end on or side by side, show a gap just if the drink can pass" (
  arms: (Arm, Arm),
  facing: Percent,
  apart: Percent,
  shift: (Percent, Percent),
) {
  set_time_limit(2m)
  middle = off_the_grid(vec2(72, 45), shift)
  half = turned(facing) * (1 + F32(apart) / 60)
  expect_sealed_just_as_seen([arms.0.at(middle - half), arms.1.at(middle + half)], middle)

  // Generated walls are seldom parallel.
  alongside = Arm { heading: (facing + 25) % 100, runs_on: true }
  expect_sealed_just_as_seen([alongside.at(middle - half), alongside.at(middle + half)], middle)
}

test "so does a wall that nearly meets the padding, along its side or in a corner" (
  heading: Percent,
  short_by: (Percent, Percent),
  is_in_corner: Bool,
) {
  set_time_limit(2m)
  end = vec2(if is_in_corner { 3 } else { 60 }, 3) + vec2(F32(short_by.0), F32(short_by.1)) / 30
  wall = Arm { heading: heading / 4, runs_on: false }.at(end)
  expect_sealed_just_as_seen([wall], end)
}

test "so does whatever is drawn, shaved and erased" (scribbles: [Scribble; 5]) {
  set_time_limit(2m)
  expect_sealed_just_as_seen(by_the_floor.strokes_of(scribbles), vec2(50, 82))
}

test "so do a sharp tip on the padding, a pinhole behind slivers, and a crumb between gaps" {
  scribbles = each<List<Scribble>>(
    [
      Scribble { mark: :wall, start: (0, 12), end: (92, 80) },
      Scribble { mark: :eraser, start: (37, 57), end: (0, 0) },
    ],
    [
      Scribble { mark: :shaved(58), start: (91, 50), end: (1, 98) },
      Scribble { mark: :shaved(18), start: (53, 30), end: (90, 11) },
    ],
    [
      Scribble { mark: :shaved(8), start: (47, 59), end: (3, 90) },
      Scribble { mark: :wall, start: (3, 78), end: (4, 0) },
    ],
  )

  strokes = by_the_floor.strokes_of(scribbles)
  expect_sealed_just_as_seen(strokes, vec2(50, 82))
  walls = Vessel(strokes)
  outline = outlines.of(walls)
  expect cells_in_view().all(cell => walls.is_open(cell) or shows_wall(outline, grid.center(cell)))
}

// ## The drink that's seen

// A place in quarters of a cell.
type Dot = (Int, Int)

fn place_of_dot(dot: Dot) -> Vec2 { vec2(F32(dot.0), F32(dot.1)) / 4 }

fn dots_around(place: Vec2, radius: F32) -> List<Dot> {
  (x, y) = ((place.x * 4).to_int_clamped(), (place.y * 4).to_int_clamped())
  reach = (radius * 4).to_int_clamped() + 1
  var dots = List<Dot>()
  for down in -reach..=reach {
    for across in -reach..=reach { dots.push((x + across, y + down)) }
  }

  dots.filter(dot => (place_of_dot(dot) - place).length() <= radius)
}

// A film's cells are joined by straight lines.
fn lines_through(values: [F32], place: Vec2) -> F32 {
  var sum: F32 = 0
  for cell in grid.cells_around(place, 1.5) {
    way = (grid.center(cell) - place).abs()
    sum += max(1 - way.x, 0) * max(1 - way.y, 0) * values[cell]
  }

  sum
}

// A plain model of where picture/water.stet shows drink.
fn drink_in_sight(room: Cabin) -> Set<Dot> {
  outline = outlines.of(room.walls)
  amounts = room.liquid.amounts.map(amount => F32(amount) / full)
  levels = List.filled_by(
    grid.cell_count,
    cell => fields.liquid_at(amounts, amounts, outline, grid.column(cell), grid.row(cell)).0,
  )

  films = film.of(room, outline, amounts)
  (damp, wet) = (films.map(it => it.damp), films.map(it => it.wet))
  buried = films.map(it => it.buried)
  var seen = Set<Dot>(), tried = Set<Dot>()
  for cell in cells_where(it => amounts[it] > 0.001) {
    for dot in dots_around(grid.center(cell), 2) {
      place = place_of_dot(dot)
      if not tried.add(dot) or station.from_room(place) > 0 { continue }
      away = curve_through(outline, place)
      is_upright = (curve_through(outline, place + vec2(0.5, 0)) - away).abs() > 0.38
      along = if is_upright { place.y } else { place.x }
      is_drink = curve_through(levels, place) > 0.24
        or water.from_film(along, away, lines_through(damp, place), lines_through(wet, place)) < 0
      if (is_drink and not draws_wall(outline, place)) or lines_through(buried, place) > 0.4 {
        seen.add(dot)
      }
    }
  }

  seen
}

// The drink that an eye can follow from the pink ring, or from within a cell of it.
fn followed_from(lip: Vec2, seen: Set<Dot>) -> Set<Dot> {
  var waiting = dots_around(lip, cabin.lip_radius + 1), followed = Set<Dot>()
  while waiting.pop() is some(dot) {
    if seen.has(dot) and followed.add(dot) { waiting.extend(dots_around(place_of_dot(dot), 0.4)) }
  }

  followed
}

fn is_by(cell: Cell, dots: Set<Dot>) -> Bool {
  dots_around(grid.center(cell), 1.5).any(dot => dots.has(dot))
}

fn expect_drink_in_sight(room: Cabin) {
  (seen, amounts) = (drink_in_sight(room), room.liquid.amounts)
  followed = followed_from(room.lip, seen)
  sipped = bodies.connected_to(grid.cells_around(room.lip, cabin.lip_radius), amounts).cells
  expect sipped.all(cell => is_by(cell, followed))

  unseen = cells_where(cell => amounts[cell] > 0 and not is_by(cell, seen))
  expect unseen.sum(cell => amounts[cell]) < 2 * milliliter
}

fn settled(cup: Design, milliliters: Int, seconds: Int) -> Cabin {
  var room = Cabin(cup)
  for _ in 0..seconds * 60 {
    room.squeeze(milliliters * milliliter)
    room.tick()
  }

  room
}

type Helping = Int where 5 <= it <= 40

// The second wall may cross the first, or make a channel or a hidden crease with it.
test "whatever the walls, a settled drop is in sight, and can be followed to the lip if it's there" (
  coats: (Coat, Coat),
  heading: Percent,
  splay: Percent,
  apart: Percent,
  shift: (Percent, Percent),
  helping: Helping,
) {
  set_time_limit(5m)
  (middle, along) = (off_the_grid(vec2(72, 45), shift), turned(heading))
  across = vec2(-along.y, along.x)
  other_along = along.rotate(direction((F32(splay) / 80).powi(3)))
  other_middle = middle + across * (F32(apart) / 10)
  strokes = coated_walls([[middle - along * 60, middle + along * 60]], coats.0)
    + coated_walls([[other_middle - other_along * 30, other_middle + other_along * 30]], coats.1)
  cup = Design { strokes, lip: middle + along * 30 - across * 3, spout: middle - across * 4 }

  var room = settled(cup, helping, seconds: 10)
  expect_drink_in_sight(room)
  room.lip = middle + across * (F32(apart) / 20)
  expect_drink_in_sight(room)
}

test "so is a drop far along a loving wall, through twenty sips, however that lies on the grid" {
  set_time_limit(5m)
  y: F32 = each(50.0, 50.25, 50.5, 50.75)
  strokes = coated_walls([[vec2(10, y), vec2(134, y)]], :loving)
  cup = Design { strokes, lip: vec2(125, y - 3), spout: vec2(25, y - 4) }
  var room = settled(cup, 33, seconds: 30)
  for _ in 0..20 {
    expect_drink_in_sight(room)
    for tick in 0..120 {
      if 20 <= tick < 80 { room.sip(no_limit) }
      room.tick()
    }
  }
}

test "so is the smallest drop, on a wall that winds through the whole cabin" {
  set_time_limit(5m)
  path =
    List.filled_by(14, k => vec2(if (k + 1) / 2 % 2 == 0 { 10 } else { 134 }, F32(k / 2 * 12 + 10)))
  strokes = coated_walls([path], each(Coat.all))
  cup = Design { strokes, lip: vec2(100, 20), spout: vec2(72, 42) }
  expect_drink_in_sight(settled(cup, 5, seconds: 120))
}
