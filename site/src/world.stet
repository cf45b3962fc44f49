// All that's going on in the cabin. The page sends it input, and steps it 60 times a second.
import ./cabin { Cabin }
import ./cups
import ./tally { milliliter }

pub type World { pub readonly room: Cabin, ticks: Int = 0 }

pub fn World.new() -> World { World { room: Cabin(cups.teardrop()) } }

pub fn World.seconds(self) -> F32 { F32(@ticks) / 60 }

pub fn World.tick(edit self) {
  @ticks += 1
  @room.squeeze(200 * milliliter)
  @room.tick()
}
