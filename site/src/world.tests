import math { pi }
import shading { direction, vec2 }
import ./logbook { Report }
import ./tally { Tally }
import ./vessel { Coat, Vessel }
import ./samples { anywhere, coated_walls }

fn World.run(edit self, ticks: Int) {
  for _ in 0..ticks { @tick() }
}

fn World.reports(self) -> List<Report> { @log.lines.map(line => line.report) }

fn World.finish_trial(edit self) -> Report {
  while @running is not none { @tick() }
  report = @reports().last() else panic("the trial left no report")
  expect report.drunk + report.held + report.floating == 200
  report
}

fn World.drag(edit self, tool: Tool, start: Vec2, end: Vec2, ticks: Int = 10) {
  @obey(:point(tool, start))
  @obey(:press)
  for k in 1..=ticks {
    @obey(:point(tool, start.mix(end, F32(k) / F32(ticks))))
    @tick()
  }

  @obey(:release)
}

fn World.trace(edit self, tool: Tool, path: [Vec2], ticks: Int = 1) {
  for k in 1..path.size { @drag(tool, path[k - 1], path[k], ticks) }
}

// Unlike `coated_walls`, this goes through the tools, as a person would.
fn World.draw_loving(edit self, paths: [List<Vec2>], ticks: Int = 1) {
  for tool in [Tool.wall, :loving] {
    for path in paths { @trace(tool, path, ticks) }
  }
}

fn World.tap(edit self, tool: Tool, place: Vec2) { @drag(tool, place, place, ticks: 1) }

fn World.has_wall_at(self, x: Int, y: Int) -> Bool { not @room.walls.is_open(grid.cell_at(x, y)) }

fn World.figures(self) -> Tally { @room.tally().in_milliliters() }

fn blank_world() -> World {
  var state = World()
  state.obey(:choose(:own))
  state
}

fn small_cone() -> World {
  var state = blank_world()
  state.draw_loving([[vec2(100, 41.5), vec2(65, 33), vec2(65, 57), vec2(100, 48.5)]])
  state.tap(:squeeze, vec2(79, 45))
  state
}

fn narrow_straw() -> World {
  var state = blank_world()
  state.draw_loving([[vec2(20, 41.5), vec2(110, 41.5)], [vec2(20, 48.5), vec2(110, 48.5)]])
  state.tap(:lip, vec2(110, 45))
  state.tap(:squeeze, vec2(40, 45))
  state
}

const ring_center = vec2(60, 45)

fn ring(radius: F32) -> List<Vec2> {
  List.filled_by(33, k => ring_center + direction(F32(k) * pi / 16) * radius)
}

fn closed_ring(radius: F32) -> World {
  var state = blank_world()
  state.trace(:wall, ring(radius))
  state.tap(:lip, ring_center)
  state.tap(:squeeze, ring_center)
  state
}

// A ready-made cup's trial takes 28 seconds, and gives these figures.
fn expect_trial(cup: Cup, drunk: Int, held: Int, floating: Int) {
  var state = World()
  state.obey(:choose(cup))
  expect state.finish_trial() == Report { cup: cup.title(), drunk, held, floating }
  expect state.seconds() == 28
}

test "a loving taper brings nearly all of the drink to the lip, and spills none" {
  set_time_limit(2m)
  expect_trial(:teardrop, drunk: 190, held: 10, floating: 0)
  expect_trial(:nautilus, drunk: 188, held: 12, floating: 0)
}

test "a scallop and a painted straw deliver most of it" {
  set_time_limit(2m)
  expect_trial(:scallop, drunk: 186, held: 14, floating: 0)
  expect_trial(:straw, drunk: 143, held: 57, floating: 0)
}

test "a mug gives no drink, and the bump sets most of it adrift" {
  set_time_limit(2m)
  expect_trial(:mug, drunk: 0, held: 58, floating: 142)
}

test "a taper that points away from the lip strands the whole drink" {
  set_time_limit(2m)
  expect_trial(:trumpet, drunk: 0, held: 200, floating: 0)
}

test "a waxed cone spits the whole drink out" {
  set_time_limit(2m)
  expect_trial(:waxed, drunk: 0, held: 0, floating: 200)
}

test "a taper that's drawn and painted by hand passes the trial" {
  set_time_limit(2m)
  var state = blank_world()
  state.draw_loving([[vec2(50, 20), vec2(110, 35)], [vec2(50, 60), vec2(110, 45)]], ticks: 10)
  state.drag(:lip, vec2(20, 20), vec2(110, 40))
  state.drag(:squeeze, vec2(75, 40), vec2(75, 40))
  state.obey(:run_trial)
  report = state.finish_trial()
  expect report.cup == "My cup 1" and report.drunk > 170
}

test "a small cone gets all 200 mL, and only then settles, for the usual time" {
  set_time_limit(2m)
  var state = small_cone()
  state.obey(:run_trial)
  while state.running?.stage == Stage.serving {
    expect state.is_pouring()
    state.tick()
  }

  expect state.figures().served == 200
  state.run(219)
  expect state.running?.stage == Stage.settling and not state.is_pouring()
  state.run(1)
  expect state.running?.stage == Stage.first_sips
  expect state.finish_trial().cup == "My cup 1"
}

test "a narrow straw is still being served after 6 seconds, and gets all 200 mL" {
  set_time_limit(2m)
  var state = narrow_straw()
  state.obey(:run_trial)
  state.run(6 * 60)
  expect state.is_pouring()
  expect state.finish_trial().cup == "My cup 1"
}

test "a sealed ring's trial is called off after 15 seconds, and uses up no number" {
  set_time_limit(2m)
  var state = closed_ring(8)
  state.obey(:run_trial)
  state.run(15 * 60 - 1)
  expect state.is_pouring() and state.shortfall is none
  state.run(1)
  expect state.running is none and not state.is_pouring() and state.shortfall?.milliliters == 31

  state.run(2 * sips.ticks)
  expect state.figures() == Tally { served: 31, at_lip: 31 } and state.reports().is_empty()

  state.trace(:eraser, ring(8))
  expect state.shortfall?.milliliters == 31
  state.obey(:run_trial)
  expect state.shortfall is none and state.finish_trial().cup == "My cup 1"
}

test "a cup that's a drop short isn't said to have taken 200 mL" {
  set_time_limit(2m)
  var state = closed_ring(17.28)
  state.obey(:run_trial)
  state.run(15 * 60)
  expect state.figures().served == 200 and state.shortfall?.milliliters == 199
}

test "a short serving is remembered through play, until another cup is chosen" {
  set_time_limit(2m)
  var state = closed_ring(8)
  state.obey(:run_trial)
  state.run(15 * 60)
  for order in [Order.sip, :bump, :mop, :thrust(Side.up), :undo, :redo, :clear] {
    state.obey(order)
    state.tick()
    expect state.shortfall?.milliliters == 31
  }

  state.obey(:choose(:mug))
  expect state.shortfall is none
}

test "a bump calls off a serving that's running long" {
  set_time_limit(2m)
  var state = narrow_straw()
  state.obey(:run_trial)
  state.run(5 * 60)
  served = state.figures().served
  state.obey(:bump)
  state.run(11 * 60)
  expect state.running is none and state.figures().served == served < 200
  expect state.reports().is_empty() and state.shortfall is none
}

// A sealed, bare box, whose right wall runs through (80, 45).
fn in_box(lip: Vec2, spout: Vec2) -> World {
  var state = blank_world()
  state.trace(:wall, [vec2(40, 25), vec2(80, 25), vec2(80, 65), vec2(40, 65), vec2(40, 25)])
  state.tap(:lip, lip)
  state.tap(:squeeze, spout)
  state
}

// The units that have been drunk from outside the box, or are there now.
fn World.outside_box(self) -> Int {
  var sum = @room.liquid.drunk
  for cell, amount in @room.liquid.amounts {
    if not (40 <= grid.column(cell) < 80 and 25 <= grid.row(cell) < 65) { sum += amount }
  }

  sum
}

// A place that's this far from the box's middle, toward any of its four walls.
fn toward_a_wall(cells: F32) -> Vec2 { vec2(60, 45) + each(Side.all).direction() * cells }

test "a drink that's squeezed on a wall's inner half all goes inside, and none is drunk" {
  set_time_limit(2m)
  var state = in_box(lip: vec2(120, 45), spout: toward_a_wall(19))
  expect state.room.liquid.served > 0
  state.obey(:run_trial)
  expect state.finish_trial().drunk == 0 and state.outside_box() == 0
}

test "a drink that's squeezed on a wall's outer half all goes outside" {
  set_time_limit(2m)
  var state = in_box(lip: vec2(120, 45), spout: toward_a_wall(21))
  state.obey(:run_trial)
  _ = state.finish_trial()
  expect state.outside_box() == trial.serving
}

test "the pouch pours nothing on the very middle of a wall, and a trial there is called off" {
  set_time_limit(2m)
  var state = in_box(lip: vec2(120, 45), spout: toward_a_wall(20))
  state.drag(:squeeze, state.room.spout, state.room.spout, ticks: 30)
  expect state.room.liquid.served == 0

  state.obey(:run_trial)
  state.run(15 * 60 - 1)
  expect state.running is not none
  state.tick()
  expect state.running is none and state.shortfall?.milliliters == 0 and state.reports().is_empty()
}

test "a lip on a wall reaches both sides, like a straw through it" {
  set_time_limit(2m)
  var state = in_box(lip: vec2(80, 45), spout: vec2(70, 45))
  state.obey(:run_trial)
  expect state.finish_trial() == Report { cup: "My cup 1", drunk: 59, held: 140, floating: 1 }
}

type Span = Int where 0 <= it <= 16

// These run from a solid lump, through straws and sealed boxes, to roomy cones. `back` and `front`
// are how far each end's corners are from the middle row.
data Cone {
  back: Span,
  front: Span,
  has_back: Bool,
  has_lid: Bool,
  coat: Coat,
  spout: (Span, Span),
}

fn Cone.design(self) -> Design {
  (back, front) = (vec2(0, F32(@back)), vec2(0, F32(@front)))
  (base, lip) = (vec2(65, 45), vec2(100, 45))
  var paths: List<List<Vec2>> = [[base - back, lip - front], [base + back, lip + front]]
  if @has_back { paths.push([base - back, base + back]) }
  if @has_lid { paths.push([lip - front, lip + front]) }
  spout = base + vec2(F32(@spout.0) * 2, F32(@spout.1) / 2)
  Design { strokes: coated_walls(paths, @coat), lip, spout }
}

test "whatever the cup, its trial ends with a line that adds up to 200 mL, or a reason" (
  cone: Cone,
) {
  set_time_limit(2m)
  var state = World(cone.design()), percent = 0
  state.obey(:choose(:own))
  state.obey(:run_trial)
  while state.running is some(now) {
    expect now.percent_done() >= percent and state.seconds() < 40
    percent = now.percent_done()
    state.tick()
  }

  totals = state.reports().map(report => report.drunk + report.held + report.floating)
  if state.shortfall?.milliliters is some(taken) {
    expect totals.is_empty() and state.seconds() == 15 and state.figures().drunk == 0
    expect taken < 200 and state.figures().served - taken is 0 | 1
  } else {
    expect totals == [200]
  }
}

test "left alone, the world goes on to the next cup, even with the pointer over it" {
  set_time_limit(2m)
  var state = World()
  state.obey(:point(:wall, vec2(20, 20)))
  state.run(29 * 60)
  expect state.shop.cup == :mug and state.running is not none
  expect state.reports().map(report => report.cup) == ["Teardrop"]
}

test "meddling calls a trial off, and leaves the drink where it is" {
  var state = World()
  state.run(30)
  served = state.figures().served
  state.obey(:bump)
  state.run(30)
  expect state.running is none and state.figures().served == served > 0
}

// Each is a way to meddle with the cabin, short of emptying it. The tools are used at this place.
fn meddlings(place: Vec2) -> List<List<Order>> {
  var orders: List<Order> = [:stop_trial, :sip, :bump, :mop, :undo, :redo, :clear, :thrust(none)]
  for side in Side.all { orders.push(:thrust(side)) }
  orders.map(order => [order]) + Tool.all.map(tool => [:point(tool, place), :press, :release])
}

test "any meddling calls a trial off, at any stage, up to its very last tick" {
  set_time_limit(2m)
  var state = World(), ticks = 0
  for moment in [30, 300, 450, 700, 1000, 28 * 60 - 1] {
    state.run(moment - ticks)
    ticks = moment
    expect state.running is not none
    for orders in meddlings(vec2(20, 80)) + [[:choose(:own)]] {
      var meddled = copy state
      for order in orders { meddled.obey(order) }
      served = meddled.room.liquid.served
      meddled.run(2)
      expect meddled.running is none and not meddled.is_touring and not meddled.is_pouring()
      expect meddled.room.liquid.served == served and meddled.shortfall is none
      expect meddled.reports().is_empty()
    }
  }

  state.tick()
  expect state.reports().size == 1
}

test "a trial that's started in the middle of other things gives the usual figures" {
  set_time_limit(2m)
  var state = World()
  state.run(450)
  for order in [Order.thrust(Side.up), :sip, :bump, :point(:squeeze, vec2(20, 80)), :press] {
    state.obey(order)
    state.run(5)
  }

  state.obey(each(Order.run_trial, :choose(:teardrop)))
  for tool in Tool.all {
    state.obey(:point(tool, vec2(70, 45)))
    state.run(100)
    state.obey(:release)
  }

  expect state.finish_trial() == Report { cup: "Teardrop", drunk: 190, held: 10, floating: 0 }
}

test "each trial of one's own cup adds a line, and a ready-made cup's replaces only its own" {
  set_time_limit(2m)
  var state = small_cone()
  state.obey(:run_trial)
  first = state.finish_trial()
  state.obey(:choose(:waxed))
  waxed = state.finish_trial()

  // A trial that's called off uses up no number.
  for order in [Order.clear, :replace_cup, :run_trial, :bump, :run_trial] { state.obey(order) }
  second = state.finish_trial()
  expect first.cup == "My cup 1" and first.drunk > 0
  expect second == Report { cup: "My cup 2", drunk: 0, held: 0, floating: 200 }
  expect state.reports() == [first, waxed, second]

  state.obey(:choose(:waxed))
  _ = state.finish_trial()
  expect state.reports() == [first, second, waxed]
}

test "a line keeps the cup as it was tried, whatever becomes of it" {
  set_time_limit(2m)
  var state = small_cone()
  cone = copy state.shop.own
  for order in [Order.run_trial, :choose(:waxed)] {
    state.obey(order)
    _ = state.finish_trial()
  }

  state.obey(:choose(:own))
  state.tap(:lip, vec2(130, 10))
  expect state.shop.own != cone
  expect state.log.lines.map(line => line.design.value) == [cone, Cup.waxed.design()]
}

test "drawing on a ready-made cup can be undone, and so can losing one's own to it" {
  var state = blank_world()
  state.drag(:wall, vec2(10, 80), vec2(30, 80))
  state.obey(:choose(:teardrop))
  state.tap(:wall, vec2(10, 10))
  state.obey(:replace_cup)
  state.drag(:wall, vec2(10, 10), vec2(30, 10))
  expect state.shop.cup == :own and state.has_wall_at(20, 10) and state.has_wall_at(100, 40)

  state.obey(:undo)
  expect not state.has_wall_at(20, 10) and state.has_wall_at(100, 40)
  state.obey(:undo)
  expect state.has_wall_at(20, 80) and not state.has_wall_at(100, 40)
  state.obey(:redo)
  expect not state.has_wall_at(20, 80) and state.has_wall_at(100, 40)
}

// One's own cup has a wall, a step to undo and a step to redo, and the Teardrop is being tried.
fn with_hidden_cup() -> World {
  var state = blank_world()
  for y in [70.0, 20.0] { state.drag(:wall, vec2(30, F32(y)), vec2(90, F32(y))) }
  for order in [Order.undo, :choose(:teardrop)] { state.obey(order) }
  state.run(10)
  state
}

test "a stroke that raises the question draws nothing, and keeping the cup keeps its steps" {
  var state = with_hidden_cup()
  before = copy state
  state.drag(each(Tool.wall, :loving, :shedding, :eraser, :lip), vec2(100, 40), vec2(120, 10))
  expect state.question == Replacement.copy_of(:teardrop) and state.running is none
  expect state.room.walls == before.room.walls and state.room.lip == before.room.lip

  state.obey(:keep_cup)
  expect state.question is none and state.running is none and state.shop == before.shop
}

test "squeezing and blowing ask nothing" {
  var state = with_hidden_cup()
  state.tap(each(Tool.squeeze, :blow), vec2(120, 10))
  expect state.question is none and state.shop == with_hidden_cup().shop
}

test "a cup whose walls have been rubbed out is replaced without asking, in a step of its own" {
  var state = blank_world()
  for tool in [Tool.wall, :loving, :eraser] { state.drag(tool, vec2(30, 70), vec2(90, 70)) }
  rubbed_out = copy state.shop.own
  state.obey(:choose(:teardrop))
  state.tap(:wall, vec2(120, 10))
  expect state.question is none and state.has_wall_at(120, 10) and state.has_wall_at(100, 40)

  state.obey(:undo)
  expect state.shop.own == Cup.teardrop.design()
  state.obey(:undo)
  expect state.shop.own == rubbed_out
}

test "a yes counts only while its question is open" {
  var state = with_hidden_cup()
  state.obey(:clear)
  state.obey(each(Order.keep_cup, :choose(:mug), :run_trial))
  state.obey(:replace_cup)
  expect state.shop.cup != :own and state.shop.own == with_hidden_cup().shop.own
}

test "a copy that replaces one's own cup keeps the drink, and is served where that was squeezed" {
  var state = with_hidden_cup()
  state.tap(:squeeze, vec2(40, 45))
  state.tap(:wall, vec2(120, 10))
  drink = copy state.room.liquid
  state.obey(:replace_cup)
  expect state.shop.own == Design { ..Cup.teardrop.design(), spout: vec2(40, 45) }
  expect state.room.liquid == drink and state.room.spout == vec2(40, 45)
}

test "another tab's change calls off a trial of one's own cup, and is one step to undo" {
  var state = blank_world(), other = blank_world()
  state.drag(:wall, vec2(10, 80), vec2(30, 80))
  state.obey(:run_trial)
  other.drag(:wall, vec2(10, 10), vec2(30, 10))
  state.adopt(other.shop.own)
  expect state.running is none and state.has_wall_at(20, 10) and not state.has_wall_at(20, 80)

  // A squeeze is no step, there or here.
  other.tap(:squeeze, vec2(40, 60))
  state.adopt(other.shop.own)
  expect state.room.spout == vec2(40, 60)
  state.obey(:undo)
  expect state.has_wall_at(20, 80) and not state.has_wall_at(20, 10)
  state.obey(:redo)
  expect state.shop.own == other.shop.own
}

test "choosing a cup in the middle of a stroke doesn't draw on it" {
  var state = blank_world()
  for order in [
    Order.point(:wall, vec2(10, 10)), :press, :choose(:mug), :point(:wall, vec2(40, 10)),
  ] {
    state.obey(order)
  }

  state.run(10)
  expect not state.has_wall_at(25, 10)
}

test "a blob can be blown across the cabin to the lip, and drunk there" {
  var state = blank_world()
  state.drag(:squeeze, vec2(60, 45), vec2(60, 45), ticks: 40)
  state.run(60)
  expect state.figures().at_lip == 0

  state.drag(:blow, vec2(45, 45), vec2(80, 45), ticks: 40)
  for _ in 0..300 {
    state.obey(:sip)
    state.tick()
  }

  expect state.figures().drunk > 10
}

test "thrust pours a mug out at its rim" {
  var state = World()
  state.obey(:choose(:mug))
  state.run(300)
  expect state.figures().at_lip == 0
  state.obey(:thrust(Side.right))
  state.run(90)
  expect state.figures().at_lip > 150
}

test "a sip doesn't tear the drink away from the lip" {
  var state = World()
  while state.running?.stage != Stage.first_sips { state.tick() }
  for _ in 0..2 * sips.ticks {
    state.tick()
    expect state.figures().at_lip > 100
  }
}

test "a copy of a ready-made cup is served where its drink was last squeezed" {
  var state = World()
  state.tap(:squeeze, vec2(40, 45))
  state.tap(:wall, vec2(10, 10))
  state.obey(:run_trial)
  expect state.shop.cup == :own and state.room.spout == vec2(40, 45)
}

// ## A mouthful

const pool = vec2(72, 45)

fn World.squeeze_at_lip(edit self, ticks: Int) { @drag(:squeeze, @room.lip, @room.lip, ticks) }

fn World.make_pool(edit self) {
  @tap(:lip, pool)
  @obey(:point(:squeeze, pool))
  @obey(:press)
  while @room.liquid.served < 500 * milliliter { @tick() }
  @obey(:release)
  @run(5 * 60)
}

fn at_pool() -> World {
  var state = blank_world()
  state.make_pool()
  state
}

// The units that are drunk in the two seconds after Sip is pressed.
fn World.take_sip(edit self) -> Int {
  before = @room.liquid.drunk
  @obey(:sip)
  @run(120)
  @room.liquid.drunk - before
}

fn is_mouthful(units: Int) -> Bool { 2999 * milliliter <= 100 * units <= 3000 * milliliter }

// Runs a trial up to its bump, and returns what Drunk read after each sip.
fn World.first_two_sips(edit self) -> List<Int> {
  @obey(:run_trial)
  while @running?.stage != Stage.first_sips { @tick() }
  List.filled_by(2, _ => {
    @run(sips.ticks)
    @figures().drunk
  })
}

test "with no cup, a trial gets two mouthfuls, and the bump carries off the rest" {
  set_time_limit(2m)
  var state = blank_world()
  state.tap(:lip, vec2(58, 45))
  expect state.first_two_sips() == [30, 60]
  expect state.finish_trial() == Report { cup: "My cup 1", drunk: 60, held: 0, floating: 140 }
}

test "a lip that's deep in the Teardrop gets a mouthful at a time, and still gets the drink" {
  set_time_limit(2m)
  var state = World()
  state.tap(:lip, vec2(95, 45))
  expect state.first_two_sips() == [30, 60]
  expect 186 <= state.finish_trial().drunk <= 192
}

test "each sip from a pool takes 30 mL" {
  set_time_limit(2m)
  var state = at_pool()
  for drunk in [30, 60, 90, 120] {
    expect is_mouthful(state.take_sip()) and state.figures().drunk == drunk
  }
}

test "dry sips aren't made up for, and pressing Sip again during one adds nothing" {
  set_time_limit(2m)
  var state = blank_world()
  for _ in 0..2 { expect state.take_sip() == 0 }
  state.make_pool()
  for _ in 0..10 {
    state.obey(:sip)
    state.run(6)
  }

  state.run(120)
  expect is_mouthful(state.room.liquid.drunk)
}

test "a sip lasts as long as ever when her mouth is full, and the next can follow at once" {
  set_time_limit(2m)
  var state = at_pool()
  for tick in 0..120 {
    state.obey(:sip)
    expect state.is_leaning_in() == (tick % 100 < 80)
    state.tick()
  }

  expect is_mouthful(state.room.liquid.drunk)
  state.run(60)
  expect state.figures().drunk == 60
}

test "mopping doesn't empty her mouth" {
  set_time_limit(2m)
  var state = at_pool()
  state.obey(:sip)
  state.run(48)
  expect state.figures().drunk == 30
  state.obey(:mop)
  state.squeeze_at_lip(60)
  expect state.room.liquid.drunk == 0
  state.run(60)
  expect is_mouthful(state.take_sip())
}

test "a sip that finds less than a mouthful takes just what it did before there was a limit" {
  var state = blank_world()
  state.tap(:lip, pool)
  state.squeeze_at_lip(10)
  state.run(5 * 60)
  expect state.figures().served == 19 and state.take_sip() == 69_647_236
}

test "whatever is done during a sip, in a trial or by hand, it takes just one mouthful" {
  set_time_limit(5m)
  var state = blank_world()
  state.tap(:lip, vec2(58, 45))
  state.obey(:run_trial)
  while state.running?.stage != Stage.first_sips { state.tick() }
  if each(false, true) { state.obey(:sip) }

  // Her mouth is partly full at the first of these, and full at the second.
  state.run(each(25, 50))
  for orders in meddlings(vec2(60, 47)) {
    var meddled = copy state
    for order in orders { meddled.obey(order) }
    mopped = state.room.liquid.drunk - meddled.room.liquid.drunk

    // Whatever has become of the drink, there's plenty more at the lip.
    meddled.squeeze_at_lip(75)
    expect is_mouthful(mopped + meddled.room.liquid.drunk)
  }
}

// ## Shelved cups

fn shelved(id: Str, name: Str, like: Cup) -> Cup { :shelved(id, name, Frozen.of(like.design())) }

test "a shelved cup is served at its own spout, and has one line, which no other cup replaces" {
  set_time_limit(2m)
  (good, namesake) = (shelved("a", "Good", :teardrop), shelved("b", "Good", :waxed))
  var state = World()
  state.obey(:choose(good))
  first = state.finish_trial()
  expect first == Report { cup: "Good", drunk: 190, held: 10, floating: 0 }
  expect state.shop.cup == good

  state.obey(:choose(namesake))
  second = state.finish_trial()
  state.obey(:choose(good))
  state.tap(:squeeze, vec2(120, 70))
  state.obey(:run_trial)
  _ = state.finish_trial()
  expect state.reports() == [second, first] and second.floating == 200
}

test "changing a shelved cup asks first, and changes only a copy" {
  good = shelved("a", "Good", :scallop)
  var state = with_hidden_cup()
  state.obey(:choose(good))
  state.tap(each(Tool.wall, :loving, :shedding, :eraser, :lip), vec2(120, 10))
  expect state.question == Replacement.copy_of(good)

  state.obey(:replace_cup)
  expect state.shop.cup == :own and state.shop.own == Cup.scallop.design()
  state.drag(:eraser, vec2(46, 45), vec2(75, 45))
  expect not state.has_wall_at(60, 45)
  state.obey(:choose(good))
  expect state.has_wall_at(60, 45)
}

test "a shelved cup's line and its question follow a rename, and its trial goes on" {
  set_time_limit(2m)
  var state = with_hidden_cup()
  state.obey(:choose(shelved("a", "Good", :teardrop)))
  state.run(450)
  state.rename("a", "Better")
  state.rename("b", "Another")
  state.take_away("b")
  expect state.finish_trial() == Report { cup: "Better", drunk: 190, held: 10, floating: 0 }

  state.tap(:wall, vec2(120, 10))
  state.rename("a", "Best")
  expect state.reports().map(report => report.cup) == ["Best"]
  expect state.question == Replacement.copy_of(shelved("a", "Best", :teardrop))
}

test "a removed cup gives way to one's own, untouched, in a trial, a squeeze or a question" {
  var state = with_hidden_cup()
  state.obey(:choose(shelved("a", "Good", :teardrop)))
  if each(none, some(Tool.squeeze), some(Tool.wall)) is some(tool) {
    for order in [Order.point(tool, vec2(120, 10)), :press] { state.obey(order) }
  }

  state.run(10)
  state.take_away("a")
  state.run(10)
  for order in [Order.release, :replace_cup] { state.obey(order) }
  expect state.running is none and state.has_wall_at(60, 70) and not state.has_wall_at(100, 40)
  var untouched = with_hidden_cup()
  untouched.obey(:choose(:own))
  expect state.shop == untouched.shop
}

type Change = draw | new_cup | undo | redo | bump | other_tab | remove

// Whether the ring that fell short is still in the cabin, perhaps with more drawn on it.
fn World.has_ring(self) -> Bool { @has_wall_at(68, 45) }

test "whatever follows a shelved cup's short serving, it's told of only beside that cup or a copy" {
  set_time_limit(5m)
  var start = each(blank_world(), with_hidden_cup())
  start.obey(:choose(:shelved("a", "Ring", Frozen.of(closed_ring(8).shop.own))))
  start.run(15 * 60)
  for first in Change.all {
    for second in Change.all {
      for third in Change.all {
        var state = copy start, has_stayed = true
        for change in [first, second, third] {
          match change {
            :draw => state.tap(:wall, vec2(120, 10))
            :new_cup => state.obey(:clear)
            :undo => state.obey(:undo)
            :redo => state.obey(:redo)
            :bump => state.obey(:bump)
            :other_tab => state.adopt(Cup.waxed.design())
            :remove => state.take_away("a")
          }

          if state.question is not none { state.obey(:replace_cup) }
          has_stayed = has_stayed and state.has_ring()
          expect state.shortfall?.milliliters == if has_stayed { some(31) } else { none }
        }
      }
    }
  }
}

// ## Any use

// Which of the ready-made cups, one's own and a shelved one.
type Pick = Int where 0 <= it <= 8

fn picked(pick: Pick) -> Cup {
  (cups.ready_made + [Cup.own, shelved("a", "Good", :mug)])[pick]
}

type Use =
  | give(Plain)
  | take_up(Pick)
  | point(Tool, u8, u8)
  | tap(Tool, u8, u8)
  | adopt(Pick)
  | rename
  | take_away

type Plain = press | release | undo | redo | clear | keep | replace | run_trial | mop

table order_of(plain: Plain) -> Order {
  :press     => :press
  :release   => :release
  :undo      => :undo
  :redo      => :redo
  :clear     => :clear
  :keep      => :keep_cup
  :replace   => :replace_cup
  :run_trial => :run_trial
  :mop       => :mop
}

test "whatever is done, the cup in the cabin is the one that a trial would try" (uses: [Use; 8]) {
  var state = World()
  for use in uses {
    match use {
      :give(plain) => state.obey(order_of(plain))
      :take_up(pick) => state.obey(:choose(picked(pick)))
      :adopt(pick) => state.adopt(picked(pick).design())
      :rename => state.rename("a", "Best")
      :take_away => state.take_away("a")
      :point(tool, x, y) => state.obey(:point(tool, anywhere(x, y)))
      :tap(tool, x, y) => state.tap(tool, anywhere(x, y))
    }

    state.tick()
    cup = state.shop.design()
    expect state.room.walls == Vessel(cup.strokes) and state.room.lip == cup.lip
    expect state.shop.cup != :own or state.room.spout == cup.spout
  }
}
