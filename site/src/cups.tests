// Each ready-made cup's lesson.
import ./grid { Side }
import ./logbook { Report }
import ./player { figures, finish_trial, run }
import ./world { World }

// A ready-made cup's trial takes 28 seconds, and gives these figures.
fn expect_trial(cup: Cup, drunk: Int, held: Int, floating: Int) {
  var state = World()
  state.obey(:choose(cup))
  expect finish_trial(edit state) == Report { cup: cup.title(), drunk, held, floating }
  expect state.seconds() == 28
}

test "a loving taper brings nearly all of the drink to the lip, and spills none" {
  set_time_limit(2m)
  expect_trial(:teardrop, drunk: 190, held: 10, floating: 0)
  expect_trial(:nautilus, drunk: 188, held: 12, floating: 0)
}

test "a scallop and a painted straw deliver most of it" {
  set_time_limit(2m)
  expect_trial(:scallop, drunk: 186, held: 14, floating: 0)
  expect_trial(:straw, drunk: 143, held: 57, floating: 0)
}

test "a mug gives no drink, and the bump sets most of it adrift" {
  set_time_limit(2m)
  expect_trial(:mug, drunk: 0, held: 58, floating: 142)
}

test "a taper that points away from the lip strands the whole drink" {
  set_time_limit(2m)
  expect_trial(:trumpet, drunk: 0, held: 200, floating: 0)
}

test "a waxed cone spits the whole drink out" {
  set_time_limit(2m)
  expect_trial(:waxed, drunk: 0, held: 0, floating: 200)
}

test "thrust pours a mug out at its rim" {
  var state = World()
  state.obey(:choose(:mug))
  run(edit state, 300)
  expect figures(state).at_lip == 0
  state.obey(:thrust(Side.right))
  run(edit state, 90)
  expect figures(state).at_lip > 150
}
