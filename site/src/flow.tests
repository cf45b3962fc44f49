import ./samples { coated_walls }
import ./vessel { Coat, Stroke, Vessel }

// Some liquid among some walls, with nobody to drink it.
type Tank { liquid: Drink = Drink(), flow: Flow = Flow(), ground: Terrain }

fn Tank.new(strokes: [Stroke] = []) -> Tank { Tank { ground: Terrain.of(Vessel(strokes)) } }

fn Tank.fill(edit self, start: Vec2, end: Vec2, radius: F32) {
  for cell in grid.cells_along(start, end, radius) {
    room = full - @ground.taken[cell] - @liquid.amounts[cell]
    if @ground.is_open[cell] and room > 0 { @liquid.serve(cell, room) }
  }
}

fn Tank.run(edit self, ticks: Int, thrust: Thrust = Thrust {}) {
  for _ in 0..ticks { @flow.tick(edit @liquid, @ground, thrust) }
}

fn Tank.middle(self) -> Vec2 {
  var sum = Vec2.zero()
  for cell, amount in @liquid.amounts {
    sum += grid.center(cell) * (F32(amount) / F32(@liquid.served))
  }

  sum
}

// The width and height of the box around the liquid.
fn Tank.extent(self) -> Vec2 {
  var low = vec2(999, 999), high = Vec2.zero()
  for cell, amount in @liquid.amounts {
    if amount > full / 2 {
      (low, high) = (low.min(grid.center(cell)), high.max(grid.center(cell)))
    }
  }

  high - low + vec2(1, 1)
}

test "a long blob pulls itself round" {
  var tank = Tank()
  tank.fill(vec2(60, 45), vec2(80, 45), 3)
  tank.run(400)
  expect 12 <= tank.extent().x <= 15 and 12 <= tank.extent().y <= 15
}

test "a lopsided blob doesn't swim off" {
  var tank = Tank()
  tank.fill(vec2(60, 45), vec2(70, 48), 4)
  tank.fill(vec2(60, 45), vec2(62, 38), 3)
  start = tank.middle()
  tank.run(900)
  expect (tank.middle() - start).length() < 2
}

// The cell that a mirror or a quarter turn of the cabin's middle square takes this one to.
fn turned(cell: Cell, flips_x: Bool, flips_y: Bool, swaps: Bool) -> Cell {
  (x, y) = (grid.column(cell), grid.row(cell))
  (u, v) = (if flips_x { 89 - x } else { x }, if flips_y { 89 - y } else { y })
  if swaps { grid.cell_at(v, u) } else { grid.cell_at(u, v) }
}

test "any blob moves exactly as its mirrored and turned copies do" (
  lumps: [(u8, u8); 4],
  flips_x: Bool,
  flips_y: Bool,
  swaps: Bool,
) {
  var tank = Tank(), image = Tank()
  for (x, y) in lumps {
    place = vec2(38 + F32(x) / 20, 38 + F32(y) / 20)
    tank.fill(place, place, 3)
  }

  square = grid.cells_around(vec2(45, 45), 30)
  for cell in square {
    image.liquid.serve(turned(cell, flips_x, flips_y, swaps), tank.liquid.amounts[cell])
  }

  tank.run(6)
  image.run(6)
  expect square.all(
    cell => image.liquid.amounts[turned(cell, flips_x, flips_y, swaps)] == tank.liquid.amounts[cell]
  )
}

test "thrust carries a blob its own way and no other" {
  side = each(grid.Side.all)
  var tank = Tank()
  tank.fill(vec2(72, 45), vec2(72, 45), 6)
  tank.run(60, Thrust { x: side.x * 120, y: side.y * 120 })
  (moved, way) = (tank.middle() - vec2(72, 45), side.direction())
  expect moved.dot(way) > 8 and moved.cross(way).abs() < 0.01
}

test "a pushed blob drifts on, and slows without ever speeding up" {
  var tank = Tank()
  tank.fill(vec2(20, 45), vec2(20, 45), 7)
  tank.run(60)
  tank.flow.push(_ => vec2(10, 0))
  tank.run(240)
  first_leg = tank.middle().x - 20
  tank.run(240)
  second_leg = tank.middle().x - 20 - first_leg
  expect 5 < second_leg < first_leg < 40
}

fn drop_on(coat: Coat) -> Vec2 {
  var tank = Tank(coated_walls([[vec2(30, 60), vec2(110, 60)]], coat))
  tank.fill(vec2(70, 53), vec2(70, 53), 7)
  tank.run(400)
  tank.extent()
}

test "a drop spreads on a loving wall, domes on a bare one and balls up on a shedding one" {
  (loving, bare, shedding) = (drop_on(:loving), drop_on(:bare), drop_on(:shedding))
  expect loving.x > 4 * loving.y
  expect 1.5 * bare.y < bare.x < 2.5 * bare.y
  expect shedding.x < 1.25 * shedding.y
}

// How far a plug of liquid moves toward the narrow end of a channel.
fn travel_in_taper(coat: Coat) -> F32 {
  var tank =
    Tank(coated_walls([[vec2(30, 33), vec2(110, 41)], [vec2(30, 57), vec2(110, 49)]], coat))
  tank.fill(vec2(56, 45), vec2(64, 45), 8.5)
  tank.run(300)
  tank.middle().x - 60
}

test "a loving taper draws liquid to its narrow end, and a shedding one drives it out" {
  expect travel_in_taper(:loving) > 20
  expect travel_in_taper(:shedding) < -5
}

test "no liquid gets through a wall, however hard it's thrown" {
  corners = [vec2(70, 30), vec2(86, 44), vec2(72, 60), vec2(56, 46)]
  var tank = Tank(List.filled_by(4, k => Stroke {
    brush: :wall,
    start: corners[k],
    end: corners[(k + 1) % 4],
  }))

  tank.fill(vec2(71, 45), vec2(71, 45), 7)
  for k in 0..12 {
    tank.run(10)
    tank.flow.push(_ => shading.direction(F32(k) * 2.4) * 500)
  }

  is_inside = List.filled_by(grid.cell_count, cell => every k in 0..4 {
    (corners[(k + 1) % 4] - corners[k]).cross(grid.center(cell) - corners[k]) > 0
  })

  for cell, amount in tank.liquid.amounts { expect amount == 0 or is_inside[cell] }
}
