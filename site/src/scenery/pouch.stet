// The pouch that the drink comes from. It waits in a corner, and flies to wherever it's needed.
import shading { Vec2, mix, vec2 }
import ../world { World }

// `nozzle` is the tip of its straw, `angle` leads from there to the bag, and `pinch` runs from 0.0
// to 1.0 as it's squeezed.
pub data Pouch { nozzle: Vec2 = parking_place, angle: F32 = parked_angle, pinch: F32 = 0 }

const parking_place = vec2(13, 56)
const parked_angle: F32 = 1.5

pub fn Pouch.follow(edit self, state: World) {
  time = state.seconds()
  is_pouring = state.is_pouring()
  @pinch = mix(@pinch, if is_pouring { 1 } else { 0 }, 0.15)
  if is_pouring {
    @nozzle = @nozzle.mix(state.room.spout, 0.45)

    // It comes in from the left, and from whichever of above and below has more room.
    @angle = mix(@angle, if state.room.spout.y > 30 { 4.1 } else { 2.2 }, 0.2)
  } else {
    @nozzle = @nozzle.mix(parking_place + vec2((time * 0.3).sin(), (time * 0.23).cos()), 0.025)
    @angle = mix(@angle, parked_angle + (time * 0.2).sin() * 0.12, 0.025)
  }
}
