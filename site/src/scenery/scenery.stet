// Everything that moves just for show. It watches the world, and can't change it.
import ../world { World }
import ./drinker { Drinker }
import ./pouch { Pouch }

pub type Scenery { pub readonly drinker: Drinker, pub readonly bag: Pouch = Pouch {} }

pub fn Scenery.new(state: World) -> Scenery { Scenery { drinker: Drinker(state.room) } }

// The page calls this after each of the world's ticks.
pub fn Scenery.follow(edit self, state: World) {
  @drinker.follow(state)
  @bag.follow(state)
}
