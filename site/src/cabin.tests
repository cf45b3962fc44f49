import shading { vec2 }
import ./samples { anywhere, no_limit }
import ./vessel { Brush }

fn empty_cabin() -> Cabin { Cabin(Design { lip: vec2(100, 45), spout: vec2(60, 45) }) }

fn Cabin.run(edit self, ticks: Int, each_tick: fn(edit Cabin)) {
  for _ in 0..ticks {
    each_tick(edit self)
    @tick()
  }
}

fn Cabin.pour(edit self, milliliters: Int) {
  @run(120, (edit cabin) => cabin.squeeze(milliliters * milliliter))
}

test "a drink in midair floats, and can't be sipped until the lip is on it" {
  var cabin = empty_cabin()
  cabin.pour(50)
  cabin.run(30, (edit it) => it.sip(no_limit))
  expect cabin.tally().in_milliliters() == Tally { served: 50, floating: 50 }

  cabin.lip = cabin.spout
  expect cabin.tally().in_milliliters().at_lip >= 49
  cabin.run(30, (edit it) => it.sip(no_limit))
  expect cabin.tally().in_milliliters().drunk > 5
}

test "a wall drawn through the drink cuts it in two, and a sip leaves the far half alone" {
  var cabin = empty_cabin()
  cabin.pour(80)
  cabin.draw([Stroke { brush: :wall, start: vec2(60, 0), end: vec2(60, 90) }])
  cabin.run(60, (edit _) => {})
  for cell, amount in cabin.liquid.amounts { expect amount == 0 or cabin.walls.is_open(cell) }

  before = left_half(cabin)
  cabin.lip = vec2(63, 45)
  cabin.run(200, (edit it) => it.sip(no_limit))
  expect left_half(cabin) == before > 35 * milliliter
  expect cabin.liquid.drunk > 20 * milliliter
}

fn left_half(cabin: Cabin) -> Int {
  var sum = 0
  for cell, amount in cabin.liquid.amounts {
    if grid.column(cell) < 60 { sum += amount }
  }

  sum
}

// A sealed tube with a drink in it, whose inside is three cells high.
fn full_tube() -> Cabin {
  var cup = Design { lip: vec2(100, 45), spout: vec2(60, 45.5) }
  cup.trace(:wall, [vec2(45, 43), vec2(75, 43), vec2(75, 48), vec2(45, 48), vec2(45, 43)])
  var cabin = Cabin(cup)
  cabin.pour(5)
  cabin
}

fn is_in_tube(cell: Cell) -> Bool { 46 <= grid.column(cell) < 74 and 44 <= grid.row(cell) < 47 }

fn buried(cabin: Cabin) -> Int {
  var sum = 0
  for cell, amount in cabin.liquid.amounts {
    if not cabin.walls.is_open(cell) { sum += amount }
  }

  sum
}

test "a wall drawn inside a tube presses the drink along it, and not through its sides" {
  var cabin = full_tube()
  cabin.draw([Stroke { brush: :wall, start: vec2(54, 45.5), end: vec2(66, 45.5) }])
  expect buried(cabin) > 2 * milliliter
  cabin.run(120, (edit _) => {})
  for cell, amount in cabin.liquid.amounts { expect amount == 0 or is_in_tube(cell) }
  expect buried(cabin) < 100
}

test "a drink with no way out stays in the wall, stranded, until the eraser makes one" {
  var cabin = full_tube()
  cabin.draw([Stroke { brush: :wall, start: vec2(45, 45.5), end: vec2(75, 45.5) }])
  cabin.run(10, (edit _) => {})
  expect buried(cabin) == 5 * milliliter == cabin.tally().stranded

  cabin.draw([Stroke { brush: :eraser, start: vec2(60, 45), end: vec2(60, 45) }])
  cabin.run(120, (edit _) => {})
  expect buried(cabin) < 100
}

test "a sealed drink that's pressed into a small pocket stays there, and flows when it's let out" {
  var cup = Design { lip: vec2(100, 45), spout: vec2(60, 45) }
  cup.trace(:wall, [vec2(48, 33), vec2(72, 33), vec2(72, 57), vec2(48, 57), vec2(48, 33)])
  var cabin = Cabin(cup)
  cabin.pour(100)
  cabin.draw(List.filled_by(10, k => Stroke {
    brush: :wall,
    start: vec2(48, F32(35 + 2 * k)),
    end: vec2(72, F32(35 + 2 * k)),
  }))

  cabin.run(300, (edit _) => {})
  expect buried(cabin) < 1000 and cabin.tally().stranded == 100 * milliliter
  for cell, amount in cabin.liquid.amounts { expect amount < 4 or grid.row(cell) is 54 | 55 }

  cabin.draw([Stroke { brush: :eraser, start: vec2(50, 58), end: vec2(70, 58) }])
  cabin.run(120, (edit _) => {})
  expect cabin.liquid.amounts.max() is some(most) and most < 2 * full
}

test "a drop that a wall covers completely is pressed out of it" {
  var cabin = empty_cabin()
  cabin.pour(1)
  cabin.draw([43, 45, 47].map(y => Stroke {
    brush: :wall,
    start: vec2(50, F32(y)),
    end: vec2(70, F32(y)),
  }))

  expect buried(cabin) > milliliter * 9 / 10
  cabin.run(60, (edit _) => {})
  expect buried(cabin) < 100
}

test "a drink floats where a wall has been rubbed out, just as if there had never been one" {
  (start, end) = (vec2(30, 45.5), vec2(90, 45.5))
  aside = vec2(0, each(0.0, 1.0, 2.0))
  var cabin = empty_cabin(), untouched = empty_cabin()
  cabin.draw([
    Stroke { brush: :wall, start, end },
    Stroke { brush: :eraser, start: start + aside, end: end + aside },
  ])

  cabin.pour(50)
  untouched.pour(50)
  expect cabin.tally().in_milliliters() == Tally { served: 50, floating: 50 }
  expect cabin.liquid.amounts == untouched.liquid.amounts
}

test "a drink floats against the padding, even where a wall was drawn behind that" {
  var cabin = empty_cabin()
  cabin.draw([Stroke { brush: :wall, start: vec2(0, 89), end: vec2(144, 89) }])
  cabin.thrust = :down
  cabin.pour(50)
  cabin.run(240, (edit _) => {})
  expect cabin.tally().in_milliliters() == Tally { served: 50, floating: 50 }
}

test "at a wall's tip the ring isn't divided, so half of the drink goes to each side" {
  var cup = Design { lip: vec2(120, 45), spout: vec2(80, 45) }
  cup.trace(:wall, [vec2(40, 45), vec2(80, 45)])
  var cabin = Cabin(cup)
  cabin.run(300, (edit it) => it.squeeze(200 * milliliter))
  above = cabin.liquid.amounts[..grid.cell_at(0, 45)].sum()
  expect cabin.liquid.served == 200 * milliliter and (above - 100 * milliliter).abs() < milliliter
}

test "when the nearer side of a wall is full, the pouch doesn't turn to the other" {
  var cabin = full_tube()
  cabin.spout = vec2(60, 43.5)
  cabin.run(300, (edit it) => it.squeeze())
  expect 5 * milliliter < cabin.liquid.served < 30 * milliliter
  for cell, amount in cabin.liquid.amounts { expect amount == 0 or is_in_tube(cell) }
}

test "the pouch stops when the cabin has had enough" {
  var cabin = empty_cabin()
  cabin.run(900, (edit it) => it.squeeze())
  expect cabin.liquid.served == most_undrunk
}

type Move =
  | squeeze(u8, u8)
  | sip(u8, u8)
  | bump(i8, i8)
  | blow(u8, u8, i8, i8)
  | thrust(Side?)
  | draw(Brush, u8, u8, u8, u8)

fn Cabin.make(edit self, move: Move) {
  match move {
    :squeeze(x, y) => {
      @spout = anywhere(x, y)
      @squeeze()
    }
    :sip(x, y) => {
      @lip = anywhere(x, y)
      @sip(no_limit)
    }
    :bump(x, y) => @bump(vec2(F32(x), F32(y)))
    :blow(x, y, across, down) => @blow(anywhere(x, y), vec2(F32(across), F32(down)))
    :thrust(side) => @thrust = side
    :draw(brush, x, y, to_x, to_y) =>
      @draw([Stroke { brush, start: anywhere(x, y), end: anywhere(to_x, to_y) }])
  }
}

test "whatever is done, the figures add up and nothing enters the padding" (moves: [Move; 8]) {
  var cabin = empty_cabin()
  cabin.run(10, (edit it) => it.squeeze())
  for move in moves {
    cabin.run(3, (edit it) => it.make(move))
    shown = cabin.tally().in_milliliters()
    expect shown.drunk + shown.held() + shown.floating == shown.served
  }

  for cell, amount in cabin.liquid.amounts { expect amount == 0 or not vessel.is_hull(cell) }
}
