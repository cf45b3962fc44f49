// A cabin and its mirrored or turned copy have the same things done to them, and are compared.
import shading { Vec2, vec2 }
import ./cabin { Cabin }
import ./cups { Cup }
import ./design { Design }
import ./grid { Cell, Side }
import ./samples { no_limit }
import ./tally { milliliter }
import ./vessel { Coat, Stroke }

// One of the grid's eight symmetries. The cabin isn't square, so a scene is played near the top
// left corner, and its copy near whichever corner the mirror takes that to.
data Mirror { swaps: Bool = false, flips_x: Bool = false, flips_y: Bool = false }

fn Mirror.way(self, way: Vec2) -> Vec2 {
  turned = if @swaps { vec2(way.y, way.x) } else { way }
  vec2(if @flips_x { -turned.x } else { turned.x }, if @flips_y { -turned.y } else { turned.y })
}

fn Mirror.place(self, place: Vec2) -> Vec2 {
  @way(place) + vec2(if @flips_x { grid.width } else { 0 }, if @flips_y { grid.height } else { 0 })
}

fn Mirror.side(self, side: Side) -> Side {
  Side.all.first_where(other => other.direction() == @way(side.direction())) else panic("no side")
}

// The most units by which a cell differs from its place in the copy.
fn Mirror.difference(self, room: Cabin, image: Cabin) -> Int {
  expect room.liquid.served == image.liquid.served and room.liquid.drunk == image.liquid.drunk
  var most = 0
  for cell, amount in room.liquid.amounts {
    if amount == 0 and grid.column(cell) >= grid.height { continue }
    other = grid.cell_under(@place(grid.center(cell)))
    most = max(most, (amount - image.liquid.amounts[other]).abs())
  }

  most
}

// Places are in quarters of a cell, which a mirror can reflect without rounding.
type Quarters = Int where 0 <= it <= 80
data Spot { x: Quarters, y: Quarters }

fn Spot.place(self) -> Vec2 { vec2(5 + F32(@x) / 4, 5 + F32(@y) / 4) }

data Wall { start: Spot, end: Spot, coat: Coat, painted_from: Spot }

fn Wall.strokes(self, mirror: Mirror) -> List<Stroke> {
  (start, end) = (mirror.place(@start.place()), mirror.place(@end.place()))
  [
    Stroke { brush: :wall, start, end },
    Stroke { brush: :paint(@coat), start: mirror.place(@painted_from.place()), end },
  ]
}

type Act =
  | wait
  | bump(i8, i8)
  | blow(Spot, i8, i8)
  | thrust(Side?)
  | squeeze(Spot)
  | sip(Spot)
  | draw(Wall)
  | erase(Spot, Spot)

fn Cabin.act(edit self, act: Act, mirror: Mirror) {
  match act {
    :wait => {}
    :bump(x, y) => @bump(mirror.way(vec2(F32(x), F32(y)) / 8))
    :blow(spot, x, y) => @blow(mirror.place(spot.place()), mirror.way(vec2(F32(x), F32(y))))
    :thrust(side) => @thrust = side.map(it => mirror.side(it))
    :squeeze(spot) => {
      @spout = mirror.place(spot.place())
      @squeeze()
    }
    :sip(spot) => {
      @lip = mirror.place(spot.place())
      @sip(no_limit)
    }
    :draw(wall) => @draw(wall.strokes(mirror))
    :erase(start, end) => @draw([
      Stroke { brush: :eraser, start: mirror.place(start.place()), end: mirror.place(end.place()) },
    ])
  }

  @tick()
}

// This makes the scene square. Otherwise a fast drop would meet the floor in only one of the
// copies.
fn fence(mirror: Mirror) -> List<Stroke> {
  [vec2(0, 80), vec2(80, 0)].map(end => Stroke {
    brush: :wall,
    start: mirror.place(vec2(80, 80)),
    end: mirror.place(end),
  })
}

// A cup of these walls, with a drink freshly squeezed in.
fn served_in(walls: [Wall], spout: Spot, mirror: Mirror) -> Cabin {
  place = mirror.place(spout.place())
  var room = Cabin(Design {
    strokes: fence(mirror) + walls.flat_map(wall => wall.strokes(mirror)),
    lip: place,
    spout: place,
  })

  for _ in 0..12 { room.act(:squeeze(spout), mirror) }
  room
}

fn expect_alike(mirror: Mirror, walls: [Wall], spout: Spot, acts: [Act]) {
  var room = served_in(walls, spout, Mirror {}), image = served_in(walls, spout, mirror)
  for act in acts {
    for _ in 0..4 {
      room.act(act, Mirror {})
      image.act(act, mirror)
    }

    expect mirror.difference(room, image) == 0
  }
}

test "whatever is done among coated walls, the drink moves exactly as its copy in a mirror does" (
  mirror: Mirror,
  walls: [Wall; 2],
  spout: Spot,
  acts: [Act; 8],
) {
  expect_alike(mirror, walls, spout, acts)
}

fn all_mirrors() -> List<Mirror> {
  List.filled_by(8, k => Mirror { swaps: k >= 4, flips_x: k % 4 >= 2, flips_y: k % 2 == 1 })
}

fn spot(x: Quarters, y: Quarters) -> Spot { Spot { x, y } }

test "a slanted wall is the same to the last unit in every corner of the cabin" {
  wall = Wall { start: spot(4, 0), end: spot(0, 1), coat: :shedding, painted_from: spot(0, 0) }
  expect_alike(each(all_mirrors()), [wall], spot(0, 0), [:wait])
}

test "a drop that's squirted right across the scene matches its copy too" {
  wall = Wall { start: spot(41, 35), end: spot(39, 0), coat: :shedding, painted_from: spot(31, 37) }
  spout = each(spot(39, 32), spot(37, 40))
  expect_alike(each(all_mirrors()), [wall], spout, List.filled(10, Act.wait))
}

type Sixteenths = Int where 1 <= it <= 16

test "the last of a serving is shared all round the spout, as evenly as whole units allow" (
  mirror: Mirror,
  walls: [Wall; 1],
  spout: Spot,
  sixteenths: Sixteenths,
) {
  var room = served_in(walls, spout, Mirror {}), image = served_in(walls, spout, mirror)
  limit = room.liquid.served + sixteenths * milliliter / 16
  room.squeeze(limit)
  image.squeeze(limit)
  expect mirror.difference(room, image) <= 1
}

test "a sip draws alike on every side, from the middle of a blob or from its edge" {
  lip = each(spot(40, 40), spot(42, 41), spot(60, 44), spot(66, 50))
  expect_alike(each(all_mirrors()), [], spot(40, 40), [:sip(lip), :sip(lip), :sip(lip)])
}

test "the last of a mouthful is drawn alike on every side, to the last unit" (
  mirror: Mirror,
  walls: [Wall; 1],
  spout: Spot,
  sixteenths: Sixteenths,
) {
  var room = served_in(walls, spout, Mirror {}), image = served_in(walls, spout, mirror)
  room.sip(sixteenths * milliliter / 17)
  image.sip(sixteenths * milliliter / 17)
  expect mirror.difference(room, image) == 0
}

test "a wall through the middle of a blob presses it out alike on both sides" {
  (start, end) = each((spot(42, 0), spot(42, 80)), (spot(0, 0), spot(80, 80)))
  wall = Wall { start, end, coat: :bare, painted_from: start }
  expect_alike(each(all_mirrors()), [], spot(42, 42), [:draw(wall), :wait, :wait, :wait])
}

test "the side of a wall that the pouch pours on is the same in every mirror, as is a tie" {
  (start, end) = each((spot(40, 0), spot(40, 80)), (spot(0, 0), spot(80, 80)))
  wall = Wall { start, end, coat: :bare, painted_from: start }
  across = each(39, 40, 41, 44)
  expect (served_in([wall], spot(across, 40), Mirror {}).liquid.served == 0) == (across == 40)
  expect_alike(each(all_mirrors()), [wall], spot(across, 40), [:wait])
}

fn snapped(place: Vec2) -> Vec2 { (place * 64).map(shading.round) / 64 }

// Much as in a trial, the cup is served, sipped from, bumped and sipped from again.
fn after_long_use(cup: Design, mirror: Mirror) -> Cabin {
  var room = Cabin(Design {
    strokes: cup.strokes.map(stroke => Stroke {
      ..stroke,
      start: mirror.place(snapped(stroke.start)),
      end: mirror.place(snapped(stroke.end)),
    }),
    lip: mirror.place(cup.lip),
    spout: mirror.place(cup.spout),
  })

  for tick in 0..720 {
    if tick < 120 { room.squeeze() }
    if 300 <= tick < 400 or tick >= 600 { room.sip(no_limit) }
    if tick == 420 { room.bump(mirror.way(vec2(-35, -46))) }
    room.tick()
  }

  room
}

test "after 12 seconds of use, each ready-made cup still matches its upside-down copy exactly" {
  set_time_limit(2m)
  cup = each(cups.ready_made).design()
  mirror = Mirror { flips_x: true, flips_y: true }
  expect mirror.difference(after_long_use(cup, Mirror {}), after_long_use(cup, mirror)) == 0
}
