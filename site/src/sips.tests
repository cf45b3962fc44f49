// A sip takes one mouthful.
import shading { vec2 }
import ./logbook { Report }
import ./player { blank_world, drag, figures, finish_trial, meddlings, run, tap }
import ./trial { Stage }
import ./world { World }

const pool = vec2(72, 45)

fn World.squeeze_at_lip(edit self, ticks: Int) {
  drag(edit self, :squeeze, @room.lip, @room.lip, ticks)
}

fn World.make_pool(edit self) {
  tap(edit self, :lip, pool)
  @obey(:point(:squeeze, pool))
  @obey(:press)
  while @room.liquid.served < 500 * milliliter { @tick() }
  @obey(:release)
  run(edit self, 5 * 60)
}

fn at_pool() -> World {
  var state = blank_world()
  state.make_pool()
  state
}

// The units that are drunk in the two seconds after Sip is pressed.
fn World.take_sip(edit self) -> Int {
  before = @room.liquid.drunk
  @obey(:sip)
  run(edit self, 120)
  @room.liquid.drunk - before
}

fn is_mouthful(units: Int) -> Bool { 2999 * milliliter <= 100 * units <= 3000 * milliliter }

// Runs a trial up to its bump, and returns what Drunk read after each sip.
fn World.first_two_sips(edit self) -> List<Int> {
  @obey(:run_trial)
  while @running?.stage != Stage.first_sips { @tick() }
  List.filled_by(2, _ => {
    run(edit self, ticks)
    figures(self).drunk
  })
}

test "with no cup, a trial gets two mouthfuls, and the bump carries off the rest" {
  set_time_limit(2m)
  var state = blank_world()
  tap(edit state, :lip, vec2(58, 45))
  expect state.first_two_sips() == [30, 60]
  expect finish_trial(edit state) == Report { cup: "My cup 1", drunk: 60, held: 0, floating: 140 }
}

test "a lip that's deep in the Teardrop gets a mouthful at a time, and still gets the drink" {
  set_time_limit(2m)
  var state = World()
  tap(edit state, :lip, vec2(95, 45))
  expect state.first_two_sips() == [30, 60]
  expect 186 <= finish_trial(edit state).drunk <= 192
}

test "a sip doesn't tear the drink away from the lip" {
  var state = World()
  while state.running?.stage != Stage.first_sips { state.tick() }
  for _ in 0..2 * ticks {
    state.tick()
    expect figures(state).at_lip > 100
  }
}

test "each sip from a pool takes 30 mL" {
  set_time_limit(2m)
  var state = at_pool()
  for drunk in [30, 60, 90, 120] {
    expect is_mouthful(state.take_sip()) and figures(state).drunk == drunk
  }
}

test "dry sips aren't made up for, and pressing Sip again during one adds nothing" {
  set_time_limit(2m)
  var state = blank_world()
  for _ in 0..2 { expect state.take_sip() == 0 }
  state.make_pool()
  for _ in 0..10 {
    state.obey(:sip)
    run(edit state, 6)
  }

  run(edit state, 120)
  expect is_mouthful(state.room.liquid.drunk)
}

test "a sip lasts as long as ever when her mouth is full, and the next can follow at once" {
  set_time_limit(2m)
  var state = at_pool()
  for tick in 0..120 {
    state.obey(:sip)
    expect state.is_leaning_in() == (tick % 100 < 80)
    state.tick()
  }

  expect is_mouthful(state.room.liquid.drunk)
  run(edit state, 60)
  expect figures(state).drunk == 60
}

test "mopping doesn't empty her mouth" {
  set_time_limit(2m)
  var state = at_pool()
  state.obey(:sip)
  run(edit state, 48)
  expect figures(state).drunk == 30
  state.obey(:mop)
  state.squeeze_at_lip(60)
  expect state.room.liquid.drunk == 0
  run(edit state, 60)
  expect is_mouthful(state.take_sip())
}

test "a sip that finds less than a mouthful takes just what it did before there was a limit" {
  var state = blank_world()
  tap(edit state, :lip, pool)
  state.squeeze_at_lip(10)
  run(edit state, 5 * 60)
  expect figures(state).served == 19 and state.take_sip() == 69_647_236
}

test "whatever is done during a sip, in a trial or by hand, it takes just one mouthful" {
  set_time_limit(5m)
  var state = blank_world()
  tap(edit state, :lip, vec2(58, 45))
  state.obey(:run_trial)
  while state.running?.stage != Stage.first_sips { state.tick() }
  if each(false, true) { state.obey(:sip) }

  // Her mouth is partly full at the first of these, and full at the second.
  run(edit state, each(25, 50))
  for orders in meddlings(vec2(60, 47)) {
    var meddled = copy state
    for order in orders { meddled.obey(order) }
    mopped = state.room.liquid.drunk - meddled.room.liquid.drunk

    // Whatever has become of the drink, there's plenty more at the lip.
    meddled.squeeze_at_lip(75)
    expect is_mouthful(mopped + meddled.room.liquid.drunk)
  }
}
