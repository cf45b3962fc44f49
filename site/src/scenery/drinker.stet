// How the astronaut moves. She hovers by the lip, watches the drink, and leans in for each sip.
import shading { Vec2, mix, saturate, vec2 }
import ../bodies
import ../cabin { Cabin }
import ../grid
import ../world { World }

// `back` is the direction from her face to the back of her head. `gaze` and `fall` are directions
// in the cabin. `mood` runs from -1.0 for glum to 1.0 for glad, and the others from 0.0 to 1.0.
pub data Pose {
  mouth: Vec2,
  back: Vec2,
  gaze: Vec2 = Vec2.zero(),
  fall: Vec2 = Vec2.zero(),
  pucker: F32 = 0,
  savor: F32 = 0,
  alarm: F32 = 0,
  mood: F32 = 0.5,
}

// `drunk` is how much had been drunk at the last tick.
pub type Drinker { pub readonly pose: Pose, drunk: Int = 0 }

const hover_distance: F32 = 8
const sip_distance: F32 = 1.2

pub fn Drinker.new(room: Cabin) -> Drinker {
  back = way_out(room)
  Drinker { pose: Pose { mouth: room.lip + back * hover_distance, back } }
}

pub fn Drinker.follow(edit self, state: World, fall: Vec2) {
  @pose.fall = fall
  @drift(state)
  is_swallowing = state.room.liquid.drunk > replace(edit @drunk, state.room.liquid.drunk)
  @react(state, is_swallowing)
}

fn Drinker.drift(edit self, state: World) {
  (room, time) = (state.room, state.seconds())
  turn = turn_between(@pose.back, way_out(room))
  @pose.back = @pose.back.rotate(shading.direction(turn * 0.04)).normalize_or_zero()
  bob = vec2((time * 0.5).sin(), (time * 0.37).cos() * 1.5)
  offset = if state.is_leaning_in() {
    @pose.back * sip_distance
  } else {
    @pose.back * hover_distance + bob
  }

  @pose.mouth = @pose.mouth.mix(room.lip + offset, if state.is_leaning_in() { 0.14 } else { 0.04 })
}

fn Drinker.react(edit self, state: World, is_swallowing: Bool) {
  sight = state.pointer.place else middle_of_drink(state.room)
  @pose.gaze = @pose.gaze.mix((sight - @pose.mouth).normalize_or_zero(), 0.1)
  @pose.pucker = mix(@pose.pucker, if state.is_leaning_in() { 1 } else { 0 }, 0.15)
  @pose.savor = mix(@pose.savor, if is_swallowing { 1 } else { 0 }, 0.12)
  @pose.alarm = mix(@pose.alarm, saturate(2.5 - state.seconds_since_bump() * 1.5), 0.25)

  // A dry sip is a letdown, which she slowly gets over.
  has_drink = is_swallowing or state.is_mouth_full()
  @pose.mood = if state.is_leaning_in() {
    mix(@pose.mood, if has_drink { 1 } else { -1 }, if has_drink { 0.1 } else { 0.02 })
  } else {
    mix(@pose.mood, 0.5, 0.006)
  }
}

fn turn_between(from: Vec2, to: Vec2) -> F32 { from.cross(to).atan2(from.dot(to)) }

// The direction in which there's room for her head. Given the choice, she keeps to the right.
fn way_out(room: Cabin) -> Vec2 {
  var away = Vec2.zero()
  for cell in grid.cells_around(room.lip, 12) {
    if not room.walls.is_open(cell) { away += room.lip - grid.center(cell) }
  }

  (away.normalize_or_zero() + vec2(0.7, 0)).normalize_or_zero()
}

// A sample of the cells is near enough. With no drink, she looks to where it would be served.
fn middle_of_drink(room: Cabin) -> Vec2 {
  var sum = room.spout, count: F32 = 1
  for cell in 0..grid.cell_count by 7 {
    if room.liquid.amounts[cell] < bodies.least_wet { continue }
    sum += grid.center(cell)
    count += 1
  }

  sum / count
}
