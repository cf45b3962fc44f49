// Which side of a wall the pouch pours on, and the lip sips from.
import shading { Vec2, vec2 }
import ./grid { Side }
import ./logbook { Report }
import ./player { blank_world, drag, draw, finish_trial, reports, run, tap }
import ./trial
import ./world { World }

// A sealed, bare box, whose right wall runs through (80, 45).
fn in_box(lip: Vec2, spout: Vec2) -> World {
  var state = blank_world()
  draw(edit state, :wall, [vec2(40, 25), vec2(80, 25), vec2(80, 65), vec2(40, 65), vec2(40, 25)])
  tap(edit state, :lip, lip)
  tap(edit state, :squeeze, spout)
  state
}

// The units that have been drunk from outside the box, or are there now.
fn World.outside_box(self) -> Int {
  var sum = @room.liquid.drunk
  for cell, amount in @room.liquid.amounts {
    if not (40 <= grid.column(cell) < 80 and 25 <= grid.row(cell) < 65) { sum += amount }
  }

  sum
}

// A place that's this far from the box's middle, toward any of its four walls.
fn toward_a_wall(cells: F32) -> Vec2 { vec2(60, 45) + each(Side.all).direction() * cells }

test "a drink that's squeezed on a wall's inner half all goes inside, and none is drunk" {
  set_time_limit(2m)
  var state = in_box(lip: vec2(120, 45), spout: toward_a_wall(19))
  expect state.room.liquid.served > 0
  state.obey(:run_trial)
  expect finish_trial(edit state).drunk == 0 and state.outside_box() == 0
}

test "a drink that's squeezed on a wall's outer half all goes outside" {
  set_time_limit(2m)
  var state = in_box(lip: vec2(120, 45), spout: toward_a_wall(21))
  state.obey(:run_trial)
  _ = finish_trial(edit state)
  expect state.outside_box() == trial.serving
}

test "the pouch pours nothing on the very middle of a wall, and a trial there is called off" {
  set_time_limit(2m)
  var state = in_box(lip: vec2(120, 45), spout: toward_a_wall(20))
  drag(edit state, :squeeze, state.room.spout, state.room.spout, ticks: 30)
  expect state.room.liquid.served == 0

  state.obey(:run_trial)
  run(edit state, 15 * 60 - 1)
  expect state.running is not none
  state.tick()
  expect state.running is none and state.shortfall?.milliliters == 0 and reports(state).is_empty()
}

test "a lip on a wall reaches both sides, like a straw through it" {
  set_time_limit(2m)
  var state = in_box(lip: vec2(80, 45), spout: vec2(70, 45))
  state.obey(:run_trial)
  expect finish_trial(edit state) == Report { cup: "My cup 1", drunk: 59, held: 140, floating: 1 }
}
