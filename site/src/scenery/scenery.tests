import shading { vec2 }
import ../design { Design }
import ../grid { Side }
import ../world { Order }

fn watch(edit state: World, edit extras: Scenery, ticks: Int) {
  for _ in 0..ticks {
    state.tick()
    extras.follow(state)
  }
}

test "bubbles show only in the drink, and go when it's mopped up" {
  var state = World(), extras = Scenery(state)
  watch(edit state, edit extras, 200)
  shown = extras.dots.bubbles.filter(bubble => bubble.opacity > 0)
  expect shown.size > 20
  expect shown.all(bubble => state.room.liquid.amounts[grid.cell_under(bubble.place)] > 0)

  state.obey(:mop)
  watch(edit state, edit extras, 1)
  expect extras.dots.bubbles.all(bubble => bubble.opacity == 0)
}

test "dust falls the way that the drink does" {
  var state = World(), extras = Scenery(state)
  state.obey(:thrust(Side.left))
  watch(edit state, edit extras, 60)
  expect extras.dots.motes.all(mote => mote.velocity.x < -10 and mote.velocity.y.abs() < 1)
}

test "the astronaut is glad of a sip, and glum after a dry one" {
  var state = World(), extras = Scenery(state)
  watch(edit state, edit extras, 500)
  expect extras.drinker.pose.mood > 0.8

  state.obey(:mop)
  watch(edit state, edit extras, 30)
  state.obey(:sip)
  watch(edit state, edit extras, 70)
  expect extras.drinker.pose.mood < 0 and (extras.drinker.pose.mouth - vec2(101, 45)).length() < 2
}

test "a sip that fills her mouth early isn't a letdown, though she stops swallowing" {
  var state = World(Design { lip: vec2(58, 45), spout: vec2(58, 45) }), extras = Scenery(state)
  for order in [Order.choose(:own), :run_trial] { state.obey(order) }
  watch(edit state, edit extras, 499)
  expect state.is_leaning_in() and state.room.tally().in_milliliters().drunk == 30
  expect extras.drinker.pose.mood > 0.8 and extras.drinker.pose.savor < 0.1
}

test "a bump shakes the picture, and it settles again" {
  var state = World(), extras = Scenery(state)
  state.obey(:bump)
  watch(edit state, edit extras, 3)
  expect shake(state).length() > 1
  watch(edit state, edit extras, 90)
  expect shake(state).length() < 0.01
}
