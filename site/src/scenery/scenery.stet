// Everything that moves just for show. It watches the world, and can't change it.
import shading { Vec2 }
import ../world { World }
import ./drinker { Drinker }
import ./pouch { Pouch }
import ./specks { Specks }
import ./tints

// `fall` follows the direction of thrust smoothly.
pub type Scenery {
  pub readonly drinker: Drinker,
  pub readonly bag: Pouch = Pouch {},
  pub readonly dots: Specks = Specks(),
  pub readonly cell_tints: List<F32> = tints.new(),
  pub readonly fall: Vec2 = Vec2.zero(),
  ticks: Int = 0,
}

pub fn Scenery.new(state: World) -> Scenery { Scenery { drinker: Drinker(state.room) } }

// The page calls this after each of the world's ticks.
pub fn Scenery.follow(edit self, state: World) {
  @ticks += 1
  @fall = @fall.mix(state.room.fall(), 0.06)
  @drinker.follow(state, @fall)
  @bag.follow(state)
  @dots.follow(state)
  if @ticks % 3 == 0 { tints.fade(edit @cell_tints, state.room) }
}

// How far the last bump has the cabin shaken from its place. It's knocked against the drink's
// lurch.
pub fn shake(state: World) -> Vec2 {
  bump = state.last_bump else return Vec2.zero()
  age = state.seconds_since_bump()
  bump.velocity * (-0.045 * (age * 26).sin() * (age * -6).exp())
}
