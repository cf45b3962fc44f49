// A trial, from its serving to its end, and what calls one off.
import ./design { Design }
import ./grid { Side }
import ./hand { Tool }
import ./logbook { Report }
import ./player {
  blank_world, closed_ring, drag, draw, draw_loving, figures, finish_trial, meddlings, reports,
  ring, run, small_cone, tap,
}
import ./samples { coated_walls }
import ./tally { Tally }
import ./vessel { Coat }
import ./world { Order, World }

test "a taper that's drawn and painted by hand passes the trial" {
  set_time_limit(2m)
  var state = blank_world()
  draw_loving(edit state, [[vec2(50, 20), vec2(110, 35)], [vec2(50, 60), vec2(110, 45)]], ticks: 10)
  drag(edit state, :lip, vec2(20, 20), vec2(110, 40))
  drag(edit state, :squeeze, vec2(75, 40), vec2(75, 40))
  state.obey(:run_trial)
  report = finish_trial(edit state)
  expect report.cup == "My cup 1" and report.drunk > 170
}

test "left alone, the world goes on to the next cup, even with the pointer over it" {
  set_time_limit(2m)
  var state = World()
  state.obey(:point(:wall, vec2(20, 20)))
  run(edit state, 29 * 60)
  expect state.shop.cup == :mug and state.running is not none
  expect reports(state).map(report => report.cup) == ["Teardrop"]
}

type Span = Int where 0 <= it <= 16

// These run from a solid lump, through straws and sealed boxes, to roomy cones. `back` and `front`
// are how far each end's corners are from the middle row.
data Cone {
  back: Span,
  front: Span,
  has_back: Bool,
  has_lid: Bool,
  coat: Coat,
  spout: (Span, Span),
}

fn Cone.design(self) -> Design {
  (back, front) = (vec2(0, F32(@back)), vec2(0, F32(@front)))
  (base, lip) = (vec2(65, 45), vec2(100, 45))
  var paths: List<List<Vec2>> = [[base - back, lip - front], [base + back, lip + front]]
  if @has_back { paths.push([base - back, base + back]) }
  if @has_lid { paths.push([lip - front, lip + front]) }
  spout = base + vec2(F32(@spout.0) * 2, F32(@spout.1) / 2)
  Design { strokes: coated_walls(paths, @coat), lip, spout }
}

test "whatever the cup, its trial ends with a line that adds up to 200 mL, or a reason" (
  cone: Cone,
) {
  set_time_limit(2m)
  var state = World(cone.design()), percent = 0
  state.obey(:choose(:own))
  state.obey(:run_trial)
  while state.running is some(now) {
    expect now.percent_done() >= percent and state.seconds() < 40
    percent = now.percent_done()
    state.tick()
  }

  totals = reports(state).map(report => report.drunk + report.held + report.floating)
  if state.shortfall?.milliliters is some(taken) {
    expect totals.is_empty() and state.seconds() == 15 and figures(state).drunk == 0
    expect taken < 200 and figures(state).served - taken is 0 | 1
  } else {
    expect totals == [200]
  }
}

// ## Serving

fn narrow_straw() -> World {
  var state = blank_world()
  draw_loving(edit state, [[vec2(20, 41.5), vec2(110, 41.5)], [vec2(20, 48.5), vec2(110, 48.5)]])
  tap(edit state, :lip, vec2(110, 45))
  tap(edit state, :squeeze, vec2(40, 45))
  state
}

test "a small cone gets all 200 mL, and only then settles, for the usual time" {
  set_time_limit(2m)
  var state = small_cone()
  state.obey(:run_trial)
  while state.running?.stage == Stage.serving {
    expect state.is_pouring()
    state.tick()
  }

  expect figures(state).served == 200
  run(edit state, 219)
  expect state.running?.stage == Stage.settling and not state.is_pouring()
  run(edit state, 1)
  expect state.running?.stage == Stage.first_sips
  expect finish_trial(edit state).cup == "My cup 1"
}

test "a narrow straw is still being served after 6 seconds, and gets all 200 mL" {
  set_time_limit(2m)
  var state = narrow_straw()
  state.obey(:run_trial)
  run(edit state, 6 * 60)
  expect state.is_pouring()
  expect finish_trial(edit state).cup == "My cup 1"
}

test "a sealed ring's trial is called off after 15 seconds, and uses up no number" {
  set_time_limit(2m)
  var state = closed_ring(8)
  state.obey(:run_trial)
  run(edit state, 15 * 60 - 1)
  expect state.is_pouring() and state.shortfall is none
  run(edit state, 1)
  expect state.running is none and not state.is_pouring() and state.shortfall?.milliliters == 31

  run(edit state, 2 * sips.ticks)
  expect figures(state) == Tally { served: 31, at_lip: 31 } and reports(state).is_empty()

  draw(edit state, :eraser, ring(8))
  expect state.shortfall?.milliliters == 31
  state.obey(:run_trial)
  expect state.shortfall is none and finish_trial(edit state).cup == "My cup 1"
}

test "a cup that's a drop short isn't said to have taken 200 mL" {
  set_time_limit(2m)
  var state = closed_ring(17.28)
  state.obey(:run_trial)
  run(edit state, 15 * 60)
  expect figures(state).served == 200 and state.shortfall?.milliliters == 199
}

test "a short serving is remembered through play, until another cup is chosen" {
  set_time_limit(2m)
  var state = closed_ring(8)
  state.obey(:run_trial)
  run(edit state, 15 * 60)
  for order in [Order.sip, :bump, :mop, :thrust(Side.up), :undo, :redo, :clear] {
    state.obey(order)
    state.tick()
    expect state.shortfall?.milliliters == 31
  }

  state.obey(:choose(:mug))
  expect state.shortfall is none
}

// ## Meddling

test "meddling calls a trial off, and leaves the drink where it is" {
  var state = World()
  run(edit state, 30)
  served = figures(state).served
  state.obey(:bump)
  run(edit state, 30)
  expect state.running is none and figures(state).served == served > 0
}

test "any meddling calls a trial off, at any stage, up to its very last tick" {
  set_time_limit(2m)
  var state = World(), ticks = 0
  for moment in [30, 300, 450, 700, 1000, 28 * 60 - 1] {
    run(edit state, moment - ticks)
    ticks = moment
    expect state.running is not none
    for orders in meddlings(vec2(20, 80)) + [[:choose(:own)]] {
      var meddled = copy state
      for order in orders { meddled.obey(order) }
      served = meddled.room.liquid.served
      run(edit meddled, 2)
      expect meddled.running is none and not meddled.is_touring and not meddled.is_pouring()
      expect meddled.room.liquid.served == served and meddled.shortfall is none
      expect reports(meddled).is_empty()
    }
  }

  state.tick()
  expect reports(state).size == 1
}

test "a bump calls off a serving that's running long" {
  set_time_limit(2m)
  var state = narrow_straw()
  state.obey(:run_trial)
  run(edit state, 5 * 60)
  served = figures(state).served
  state.obey(:bump)
  run(edit state, 11 * 60)
  expect state.running is none and figures(state).served == served < 200
  expect reports(state).is_empty() and state.shortfall is none
}

test "a trial that's started in the middle of other things gives the usual figures" {
  set_time_limit(2m)
  var state = World()
  run(edit state, 450)
  for order in [Order.thrust(Side.up), :sip, :bump, :point(:squeeze, vec2(20, 80)), :press] {
    state.obey(order)
    run(edit state, 5)
  }

  state.obey(each(Order.run_trial, :choose(:teardrop)))
  for tool in Tool.all {
    state.obey(:point(tool, vec2(70, 45)))
    run(edit state, 100)
    state.obey(:release)
  }

  expect finish_trial(edit state) == Report { cup: "Teardrop", drunk: 190, held: 10, floating: 0 }
}
