// The lines that trials leave in the logbook.
import shading { vec2 }
import ./player { finish_trial, reports, small_cone, tap }
import ./world { Order }

test "each trial of one's own cup adds a line, and a ready-made cup's replaces only its own" {
  set_time_limit(2m)
  var state = small_cone()
  state.obey(:run_trial)
  first = finish_trial(edit state)
  state.obey(:choose(:waxed))
  waxed = finish_trial(edit state)

  // A trial that's called off uses up no number.
  for order in [Order.clear, :replace_cup, :run_trial, :bump, :run_trial] { state.obey(order) }
  second = finish_trial(edit state)
  expect first.cup == "My cup 1" and first.drunk > 0
  expect second == Report { cup: "My cup 2", drunk: 0, held: 0, floating: 200 }
  expect reports(state) == [first, waxed, second]

  state.obey(:choose(:waxed))
  _ = finish_trial(edit state)
  expect reports(state) == [first, second, waxed]
}

test "a line keeps the cup as it was tried, whatever becomes of it" {
  set_time_limit(2m)
  var state = small_cone()
  cone = copy state.shop.own
  for order in [Order.run_trial, :choose(:waxed)] {
    state.obey(order)
    _ = finish_trial(edit state)
  }

  state.obey(:choose(:own))
  tap(edit state, :lip, vec2(130, 10))
  expect state.shop.own != cone
  expect state.log.lines.map(line => line.design.value) == [cone, Cup.waxed.design()]
}
