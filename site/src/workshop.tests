// Making one's own cup: copies, Undo, and the question before it's replaced.
import shading { vec2 }
import ./hand { Tool }
import ./player { blank_world, drag, has_wall_at, run, tap, with_hidden_cup }
import ./world { Order, Replacement, World }

test "drawing on a ready-made cup can be undone, and so can losing one's own to it" {
  var state = blank_world()
  drag(edit state, :wall, vec2(10, 80), vec2(30, 80))
  state.obey(:choose(:teardrop))
  tap(edit state, :wall, vec2(10, 10))
  state.obey(:replace_cup)
  drag(edit state, :wall, vec2(10, 10), vec2(30, 10))
  expect state.shop.cup == :own and has_wall_at(state, 20, 10) and has_wall_at(state, 100, 40)

  state.obey(:undo)
  expect not has_wall_at(state, 20, 10) and has_wall_at(state, 100, 40)
  state.obey(:undo)
  expect has_wall_at(state, 20, 80) and not has_wall_at(state, 100, 40)
  state.obey(:redo)
  expect not has_wall_at(state, 20, 80) and has_wall_at(state, 100, 40)
}

test "a copy of a ready-made cup is served where its drink was last squeezed" {
  var state = World()
  tap(edit state, :squeeze, vec2(40, 45))
  tap(edit state, :wall, vec2(10, 10))
  state.obey(:run_trial)
  expect state.shop.cup == :own and state.room.spout == vec2(40, 45)
}

test "choosing a cup in the middle of a stroke doesn't draw on it" {
  var state = blank_world()
  for order in [
    Order.point(:wall, vec2(10, 10)), :press, :choose(:mug), :point(:wall, vec2(40, 10)),
  ] {
    state.obey(order)
  }

  run(edit state, 10)
  expect not has_wall_at(state, 25, 10)
}

test "another tab's change calls off a trial of one's own cup, and is one step to undo" {
  var state = blank_world(), other = blank_world()
  drag(edit state, :wall, vec2(10, 80), vec2(30, 80))
  state.obey(:run_trial)
  drag(edit other, :wall, vec2(10, 10), vec2(30, 10))
  state.adopt(other.shop.own)
  expect state.running is none and has_wall_at(state, 20, 10) and not has_wall_at(state, 20, 80)

  // A squeeze is no step, there or here.
  tap(edit other, :squeeze, vec2(40, 60))
  state.adopt(other.shop.own)
  expect state.room.spout == vec2(40, 60)
  state.obey(:undo)
  expect has_wall_at(state, 20, 80) and not has_wall_at(state, 20, 10)
  state.obey(:redo)
  expect state.shop.own == other.shop.own
}

// ## Asking before it's replaced

test "a stroke that raises the question draws nothing, and keeping the cup keeps its steps" {
  var state = with_hidden_cup()
  before = copy state
  drag(edit state, each(Tool.wall, :loving, :shedding, :eraser, :lip), vec2(100, 40), vec2(120, 10))
  expect state.question == Replacement.copy_of(:teardrop) and state.running is none
  expect state.room.walls == before.room.walls and state.room.lip == before.room.lip

  state.obey(:keep_cup)
  expect state.question is none and state.running is none and state.shop == before.shop
}

test "squeezing and blowing ask nothing" {
  var state = with_hidden_cup()
  tap(edit state, each(Tool.squeeze, :blow), vec2(120, 10))
  expect state.question is none and state.shop == with_hidden_cup().shop
}

test "a cup whose walls have been rubbed out is replaced without asking, in a step of its own" {
  var state = blank_world()
  for tool in [Tool.wall, :loving, :eraser] { drag(edit state, tool, vec2(30, 70), vec2(90, 70)) }
  rubbed_out = copy state.shop.own
  state.obey(:choose(:teardrop))
  tap(edit state, :wall, vec2(120, 10))
  expect state.question is none and has_wall_at(state, 120, 10) and has_wall_at(state, 100, 40)

  state.obey(:undo)
  expect state.shop.own == Cup.teardrop.design()
  state.obey(:undo)
  expect state.shop.own == rubbed_out
}

test "a yes counts only while its question is open" {
  var state = with_hidden_cup()
  state.obey(:clear)
  state.obey(each(Order.keep_cup, :choose(:mug), :run_trial))
  state.obey(:replace_cup)
  expect state.shop.cup != :own and state.shop.own == with_hidden_cup().shop.own
}

test "a copy that replaces one's own cup keeps the drink, and is served where that was squeezed" {
  var state = with_hidden_cup()
  tap(edit state, :squeeze, vec2(40, 45))
  tap(edit state, :wall, vec2(120, 10))
  drink = copy state.room.liquid
  state.obey(:replace_cup)
  expect state.shop.own == Design { ..Cup.teardrop.design(), spout: vec2(40, 45) }
  expect state.room.liquid == drink and state.room.spout == vec2(40, 45)
}
