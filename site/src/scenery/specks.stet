// Bubbles, which show the currents in the drink, and dust, which shows thrust, bumps and breath.
import random { Rng }
import shading { Vec2, smoothstep, vec2 }
import ../cabin { Cabin }
import ../drink
import ../grid
import ../world { World }

const bubble_count = 70
const mote_count = 130

// A speck is invisible while its opacity is 0.0.
pub data Speck { place: Vec2, radius: F32, velocity: Vec2 = Vec2.zero(), opacity: F32 = 0 }

pub type Specks { pub readonly bubbles: List<Speck>, pub readonly motes: List<Speck>, rng: Rng }

pub fn Specks.new() -> Specks {
  var rng = random.new(1)
  bubbles = List.filled_by(bubble_count, k => Speck {
    place: Vec2.zero(),
    radius: 0.22 + shading.random(k).powi(4) * 0.5,
  })

  motes = List.filled_by(mote_count, k => Speck {
    place: anywhere(edit rng),
    radius: 0.1 + shading.random(k).powi(3) * 0.22,
    opacity: 1,
  })

  Specks { bubbles, motes, rng }
}

fn anywhere(edit rng: Rng) -> Vec2 {
  (x, y) = rng.float32_pair()
  vec2(x * grid.width, y * grid.height)
}

pub fn Specks.follow(edit self, state: World) {
  for edit bubble in @bubbles { bubble.ride(state.room, edit @rng) }
  for k, edit mote in @motes { mote.drift(state, shading.direction(F32(k)) * 0.5) }
}

// A bubble pops when it reaches the surface. Now and then a popped one tries a new place, so that
// there are more of them in a larger drink.
fn Speck.ride(edit self, room: Cabin, edit rng: Rng) {
  cell = grid.cell_under(@place)
  if room.liquid.amounts[cell] < drink.full * 3 / 4 {
    @opacity = 0
    @place = if rng.chance(0.15) { anywhere(edit rng) } else { Vec2.zero() }
    return
  }

  @velocity = @velocity.mix(room.motion.velocity(cell) - room.fall() * (@radius * 14), 0.6)
  @place += @velocity / 60
  @opacity = min(@opacity + 0.03, 1)
}

fn Speck.drift(edit self, state: World, idle_velocity: Vec2) {
  var wind = idle_velocity + state.room.fall() * (14 + @radius * 60)
  if state.pointer.place is some(mouth) {
    wind += state.pointer.wind()
      * (2 * smoothstep(2 * cabin.puff_radius, 0, (@place - mouth).length()))
  }

  if state.last_bump is some(bump) and state.seconds_since_bump() < 0.02 {
    @velocity += bump.velocity * 0.5
  }

  @velocity = @velocity.mix(wind, 0.035)
  moved = @place + @velocity / 60

  // Dust that leaves by one side comes back at the other.
  @place = vec2(shading.modulo(moved.x, grid.width), shading.modulo(moved.y, grid.height))
}
