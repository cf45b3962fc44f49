// Surface tension, as a rule for one pair of neighboring cells.
//
// Liquid is pulled toward other liquid and toward walls that it likes, and resists being crowded.
// A cell on a bulge has less liquid near it than one in a hollow, so its pressure is higher, and
// liquid runs from the first to the second. Round blobs, menisci and wicking all follow from that.
//
// Everything is in whole numbers that round toward zero, so that even the rounding has no side.
import ./drink { Amount, full }

// The speed of liquid that crosses one cell in one step.
pub const cell_per_step = 1_048_576
pub const top_speed = cell_per_step / 4

// Past this, a cell pushes back much harder. It's set so that liquid at rest just fills its cells.
const crowded = full * 881 / 1000

// A cell with less than this gives liquid only to a fuller one, or the cabin would fill with mist.
pub const wisp = full / 50

// `filled` counts both liquid and wall, and `pull` is the attraction of all that's nearby.
pub fn pressure(filled: Int, pull: Int) -> Int {
  filled * 18 / 25 + max(filled - crowded, 0) * 5 / 4 - pull
}

// Two neighboring cells. A speed is positive when it leads from the first to the second.
pub data Pair { first: Amount, second: Amount }

pub fn Pair.mean(self) -> Int { (@first + @second) / 2 }

// How full the moving liquid is. That's the mean, unless the cell that it leaves is nearly empty.
fn Pair.carried(self, speed: Int) -> Int {
  claim result >= 0

  source = if speed > 0 { @first } else if speed < 0 { @second } else { min(@first, @second) }
  min(@mean(), 4 * source)
}

// The pair's next speed. `pressure_drop` is the first cell's pressure less the second's.
pub fn Pair.accelerate(self, speed: Int, pressure_drop: Int, thrust: Int) -> Int {
  claim -top_speed <= result <= top_speed

  push = pressure_drop / 7
  carried = @carried(speed + push)
  if carried == 0 { return 0 }

  // A push does less work where little is carried. Otherwise the liquid would gain energy.
  useful = push.abs() * carried / @mean()
  (speed + thrust + (if push > 0 { useful } else { -useful })).clamp(-top_speed, top_speed)
}

// How much liquid goes from the first cell to the second in one step.
pub fn Pair.flow(self, speed: Int) -> Int {
  // A cell has four neighbors, so it can never be asked for more than it has.
  claim -(@second / 4) <= result <= @first / 4

  (source, target) = if speed > 0 { (@first, @second) } else { (@second, @first) }
  if source < wisp and target <= source { return 0 }
  amount = min(@carried(speed) * speed.abs() / cell_per_step, source / 4)
  if speed > 0 { amount } else { -amount }
}

// Seen in a mirror, the rule is the same, so it favors neither end of a row or a column.
pub proof fn has_no_side(first: Amount, second: Amount, speed: Int, drop: Int, thrust: Int) {
  require speed.abs() <= cell_per_step and drop.abs() <= 1000 * full and thrust.abs() <= top_speed

  claim Pair { first, second }.accelerate(speed, drop, thrust)
    == -Pair { first: second, second: first }.accelerate(-speed, -drop, -thrust)
  claim Pair { first, second }.flow(speed) == -Pair { first: second, second: first }.flow(-speed)
}

// Still liquid under even pressure stays still, unless there's thrust, and then it goes that way.
pub proof fn only_thrust_starts_it(pair: Pair, thrust: Int) {
  require pair.first > 0 and pair.second > 0 and thrust.abs() <= top_speed

  claim pair.accelerate(0, 0, thrust) == thrust
  claim pair.flow(0) == 0
}
