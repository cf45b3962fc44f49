// Liquid can't pass through a wall. These tests tell inside from outside by geometry alone.
import math { pi }
import shading { Vec2, direction, vec2 }
import ./cabin { Cabin }
import ./cups
import ./design { Design }
import ./grid { Cell, Side }
import ./hand { Tool }
import ./samples { coated_walls, shaving }
import ./tally { milliliter }
import ./vessel { Brush, Coat, Stroke, Vessel }
import ./world { World }

// Whether the line from `from` to `to` meets the middle of this wall.
fn crosses(from: Vec2, to: Vec2, wall: Stroke) -> Bool {
  (step, span) = (to - from, wall.end - wall.start)
  (span.cross(from - wall.start) > 0) != (span.cross(to - wall.start) > 0)
    and (step.cross(wall.start - from) > 0) != (step.cross(wall.end - from) > 0)
}

fn expect_no_gap(walls: Vessel, wall: Stroke) {
  for cell in grid.cells_along(wall.start, wall.end, 2) {
    for side in Side.all {
      other = grid.neighbor(cell, side) else continue
      if crosses(grid.center(cell), grid.center(other), wall) {
        expect not (walls.is_open(cell) and walls.is_open(other))
      }
    }
  }
}

fn expect_no_gaps(strokes: [Stroke]) {
  walls = Vessel(strokes)
  for stroke in strokes {
    if stroke.brush == :wall { expect_no_gap(walls, stroke) }
  }
}

test "no ready-made cup has open cells that meet across a wall" {
  expect_no_gaps(each(cups.ready_made).design().strokes)
}

// A line that wanders about, by steps from a hundredth of a cell to 20 cells.
data Bend { turn: i8, length: u8, coat: Coat }

test "nor has any line, however it's curved, kinked or coated" (bends: [Bend; 12]) {
  var strokes = List<Stroke>(), place = vec2(72, 45), angle: F32 = 0.3
  for bend in bends {
    angle += F32(bend.turn) * pi / 128
    end = place + direction(angle) * (0.01 + (F32(bend.length) / 57).powi(2))
    strokes.append(coated_walls([[place, end]], bend.coat))
    place = end
  }

  expect_no_gaps(strokes)
}

const middle = vec2(72, 45)

// Whether a ray from this place crosses a closed line an odd number of times.
fn is_inside(place: Vec2, outline: [Stroke]) -> Bool {
  outline.count(wall => crosses(place, place + vec2(300, 17.3), wall)) % 2 == 1
}

fn expect_none_outside(room: Cabin, outline: [Stroke]) {
  expect room.liquid.served > 5 * milliliter
  for cell, amount in room.liquid.amounts {
    expect amount == 0 or is_inside(grid.center(cell), outline)
  }
}

// Draws as a person does, with the pen trailing behind the pointer.
fn sweep(edit state: World, tool: Tool, path: [Vec2]) {
  state.obey(:point(tool, path[0]))
  state.obey(:press)
  for place in path {
    state.obey(:point(tool, place))
    state.tick()
  }

  state.obey(:release)
}

type Reach = Int where 8 <= it <= 22
type Shake = bump | thrust(Side) | blow(Side) | squeeze | sip | paint(Bool) | divide(u8)

fn shake(edit state: World, how: Shake) {
  match how {
    :bump => state.obey(:bump)
    :thrust(side) => state.obey(:thrust(side))
    :blow(side) =>
      sweep(edit state, :blow, List.filled_by(8, k => middle + side.direction() * F32(k * 3 - 6)))
    :squeeze => sweep(edit state, :squeeze, List.filled(15, middle))
    :sip => state.obey(:sip)
    :paint(is_loving) => sweep(edit state, if is_loving { :loving } else { :shedding }, [middle])
    :divide(turn) => sweep(edit state, :wall, [middle, middle + direction(F32(turn) / 40) * 30])
  }

  for _ in 0..12 { state.tick() }
}

test "a closed cup that's drawn and painted by hand keeps its drink, whatever is done to it" (
  corners: [(Reach, Coat); 7],
  shakes: [Shake; 4],
) {
  var state = World(Design { lip: middle, spout: middle })
  state.obey(:choose(:own))
  path = List.filled_by(8, k => middle + direction(F32(k % 7) * 2 * pi / 7) * F32(corners[k % 7].0))

  // Each corner is pointed at twice, and the joint is where the pen is lifted and put down again.
  slow_path = path.flat_map(place => [place, place])
  sweep(edit state, :wall, slow_path[..8])
  sweep(edit state, :wall, slow_path[7..])
  outline = copy state.shop.own.strokes
  for k, (_, coat) in corners {
    if coat != :bare {
      sweep(edit state, if coat == :loving { :loving } else { :shedding }, [path[k]])
    }
  }

  shake(edit state, :squeeze)
  for how in shakes { shake(edit state, how) }
  expect_none_outside(state.room, outline)
}

// A place within four cells of the middle, in eighths of a cell.
type Eighths = Int where -32 <= it <= 32
data Near { x: Eighths, y: Eighths }

fn Near.place(self) -> Vec2 { middle + vec2(F32(@x), F32(@y)) / 8 }

// A wall that runs through a place, and on for 20 cells each way.
fn wall_through(near: Near, turn: u8) -> Stroke {
  along = direction(F32(turn) * pi / 128) * 20
  Stroke { brush: :wall, start: near.place() - along, end: near.place() + along }
}

// The cells that one squirt reaches, in an empty cabin.
fn squirted(strokes: [Stroke], spout: Vec2) -> List<Cell> {
  var room = Cabin(Design { strokes, lip: middle, spout })
  room.squeeze()
  grid.cells_around(spout, 10).filter(cell => room.liquid.amounts[cell] > 0)
}

test "wherever walls cross the spout's ring, no two cells that it pours into have one between them" (
  lines: [(Near, u8); 2],
  spout: Near,
) {
  walls = lines.map(((near, turn)) => wall_through(near, turn))
  wet = squirted(walls, spout.place()).map(grid.center)
  for wall in walls {
    expect not wet.any(from => wet.any(to => crosses(from, to, wall)))
  }
}

// A plain model of where the pouch pours. Each open cell takes the lowest number that's beside it,
// over and over, until each part of the ring has one number.
fn outlet_model(walls: Vessel, spout: Vec2) -> List<Cell> {
  open = List
    .filled_by(grid.cell_count, cell => cell)
    .filter(cell => (grid.center(cell) - spout).length_squared() <= 9 and walls.is_open(cell))
  var parts = List.filled_by(open.size, at => at)
  for _ in open {
    for at, cell in open {
      for other, beside in open {
        if (grid.center(cell) - grid.center(beside)).length_squared() == 1 {
          parts[at] = min(parts[at], parts[other])
        }
      }
    }
  }

  distances = open.map(cell => (grid.center(cell) - spout).length_squared())
  var nearest = Set<Int>(), wet = List<Cell>()
  for at, distance in distances {
    if distances.all(other => distance <= other) { nearest.add(parts[at]) }
  }

  for at, cell in open {
    if nearest.size == 1 and nearest.has(parts[at]) { wet.push(cell) }
  }

  wet
}

test "among any walls, tips and cuts, the pouch pours into the whole of the nearest part" (
  marks: [(Brush, Near, Near); 3],
  spout: Near,
) {
  strokes =
    marks.map(((brush, start, end)) => Stroke { brush, start: start.place(), end: end.place() })
  expect squirted(strokes, spout.place()) == outlet_model(Vessel(strokes), spout.place())
}

// Generated places seldom tie, and these often do.
test "all over two walls that meet, it pours into the nearest part, or nowhere if two tie" {
  walls = [0, each(0, 32, 64)].map(turn => wall_through(Near { x: 0, y: 0 }, u8(turn)))
  for x in -16..=16 by 4 {
    for y in -16..=16 by 4 {
      spout = Near { x, y }.place()
      expect squirted(walls, spout) == outlet_model(Vessel(walls), spout)
    }
  }
}

// A tilted box's corners, from its top left all the way round. Its floor is from the fourth to the
// third.
fn tilted_box(slope: F32) -> List<Vec2> {
  along = direction(slope)
  down = vec2(-along.y, along.x)
  [(-1, -1), (1, -1), (1, 1), (-1, 1), (-1, -1)].map(
    ((x, y)) => middle + along * F32(x * 12) + down * F32(y * 7)
  )
}

test "a wall that the eraser has shaved holds, so long as it's a cell thick" {
  corners = tilted_box(each(0.0, 0.2, 0.785))
  strokes =
    coated_walls([corners], :loving) + [shaving(corners[3], corners[2], each(1.05, 1.5, 2.0))]
  var room = Cabin(Design { strokes, lip: middle, spout: middle })
  room.thrust = :down
  for _ in 0..90 {
    room.squeeze(40 * milliliter)
    room.tick()
  }

  expect_none_outside(room, strokes[..4])
}
