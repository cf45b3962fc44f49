// Moves the liquid, by applying the rule in tension.stet to every pair of neighboring cells.
import shading { Vec2, vec2 }
import ./bodies
import ./drink { Drink, full }
import ./grid { Cell }
import ./pairs { Pairs }
import ./regions { nothing_leaked }
import ./tension { Pair }
import ./terrain { Terrain }

// A cell with no more than this is left where it is, until other liquid comes by and collects it.
const residue = full / 20_000

// The steady push on the liquid, as a change of speed at each step.
pub data Thrust { x: Int = 0, y: Int = 0 }

// Most of the cabin is air, so only the open cells near liquid are awake.
pub type Flow {
  rows: Pairs = Pairs { stride: 1 },
  columns: Pairs = Pairs { stride: grid.width },
  pressures: List<Int> = List.filled(grid.cell_count, 0),
  awake: List<Cell> = [],
  is_awake: List<Bool> = List.filled(grid.cell_count, false),
}
  claim @rows.stride == 1 and @columns.stride == grid.width

pub fn Flow.new() -> Flow { Flow {} }

// Liquid can't move two cells in this many steps, so it stays among those that were woken.
const steps_per_tick = 8

// Moves the liquid on by a sixtieth of a second.
pub fn Flow.tick(edit self, edit liquid: Drink, ground: Terrain, thrust: Thrust) {
  claim nothing_leaked(old liquid.amounts, liquid.amounts, ground.is_open)

  @wake(liquid.amounts, ground)
  free_blobs = bodies.islands(@awake).filter(cells => is_free(cells, liquid.amounts, ground))
  along_rows = free_blobs.map(cells => @course(@rows, cells, liquid.amounts, thrust.x))
  along_columns = free_blobs.map(cells => @course(@columns, cells, liquid.amounts, thrust.y))
  for _ in 0..steps_per_tick { @step(edit liquid, ground, thrust) }

  // A blob can't push on itself, but the grid's errors would let it, so they're taken out again.
  for course in along_rows {
    @rows.set_mean_speed(course.pairs, liquid.amounts, course.speed)
  }

  for course in along_columns {
    @columns.set_mean_speed(course.pairs, liquid.amounts, course.speed)
  }
}

fn is_free(blob: [Cell], amounts: [Int], ground: Terrain) -> Bool {
  blob.all(cell => ground.nearness[cell] == 0 or amounts[cell] < tension.wisp)
}

// A blob's pairs along one axis, and the mean speed that they should have at the end of the tick.
data Course { pairs: List<Cell>, speed: Int }

// Nothing but thrust and the drag of the cabin's air acts on a blob that touches no wall.
fn Flow.course(self, along: Pairs, blob: [Cell], amounts: [Int], thrust: Int) -> Course {
  inside = blob.filter(cell => @is_awake[cell + along.stride])
  speed = along.mean_speed(inside, amounts) * 999 / 1000 + thrust * steps_per_tick
  Course { pairs: inside, speed }
}

fn Flow.step(edit self, edit liquid: Drink, ground: Terrain, thrust: Thrust) {
  proved require @is_awake_only_in_the_open(ground)

  claim nothing_leaked(old liquid.amounts, liquid.amounts, ground.is_open)

  @find_pressures(liquid.amounts, ground)
  for at, cell in @awake {
    invariant every done in @awake[..at] {
      (@rows.next_speeds.get(done) == 0 or @is_awake.get(done + 1) == true)
        and (@columns.next_speeds.get(done) == 0 or @is_awake.get(done + grid.width) == true)
    }

    @rows.next_speeds[cell] = @next_speed(@rows, @columns, cell, liquid.amounts, ground, thrust.x)
    @columns.next_speeds[cell] =
      @next_speed(@columns, @rows, cell, liquid.amounts, ground, thrust.y)
  }

  // Every flow is worked out before any is made, so the order of the cells doesn't matter.
  @rows.find_flows(@awake, liquid.amounts)
  @columns.find_flows(@awake, liquid.amounts)
  @rows.carry(@awake, edit liquid)
  @columns.carry(@awake, edit liquid)
}

spec fn Flow.is_awake_only_in_the_open(self, ground: Terrain) -> Bool {
  @awake.all(cell => ground.is_open[cell])
    and every cell, is_awake in @is_awake { not is_awake or ground.is_open.get(cell) == true }
}

fn Flow.wake(edit self, amounts: [Int], ground: Terrain) {
  claim @is_awake_only_in_the_open(ground)

  @is_awake.fill(false)
  for cell, amount in amounts {
    if amount <= residue or not ground.is_open[cell] { continue }
    for y in -2..=2 {
      for x in y.abs() - 2..=2 - y.abs() {
        near = cell + y * grid.width + x
        @is_awake[near] = ground.is_open[near]
      }
    }
  }

  @rows.stop_sleepers(@awake, @is_awake)
  @columns.stop_sleepers(@awake, @is_awake)
  @awake.clear()
  for cell, is_awake in @is_awake {
    if is_awake { @awake.push(cell) }
  }
}

fn Flow.find_pressures(edit self, amounts: [Int], ground: Terrain) {
  for cell in @awake {
    pull = terrain.blur(amounts, cell) + ground.pull[cell]
    @pressures[cell] = tension.pressure(amounts[cell] + ground.taken[cell], pull)
  }
}

// Rows and columns share this, with their roles swapped.
fn Flow.next_speed(
  self,
  along: Pairs,
  across: Pairs,
  cell: Cell,
  amounts: [Int],
  ground: Terrain,
  thrust: Int,
) -> Int {
  second = cell + along.stride
  pair = Pair { first: amounts[cell], second: amounts[second] }
  if not @is_awake[second] or pair.mean() <= residue { return 0 }

  speed = along.mixed_speed(across, cell, amounts)
  friction = speed * (ground.nearness[cell] + ground.nearness[second]) / (24 * full)
  pair.accelerate(speed - friction, @pressures[cell] - @pressures[second], thrust)
}

// Speeds outside this module are in cells a second.
const speed_unit: F32 = F32(tension.cell_per_step) / (steps_per_tick * 60)

// Adds `change(place)` to the velocity of the liquid at each place.
pub fn Flow.push(edit self, change: fn(Vec2) -> Vec2) {
  for cell in @awake {
    place = grid.center(cell)
    @rows.speeds[cell] += (change(place + vec2(0.5, 0)).x * speed_unit).to_int_clamped()
    @columns.speeds[cell] += (change(place + vec2(0, 0.5)).y * speed_unit).to_int_clamped()
  }

  @rows.stop_sleepers(@awake, @is_awake)
  @columns.stop_sleepers(@awake, @is_awake)
}

pub fn Flow.velocity(self, cell: Cell) -> Vec2 {
  if not @is_awake[cell] { return Vec2.zero() }
  x = @rows.speeds[cell - 1] + @rows.speeds[cell]
  y = @columns.speeds[cell - grid.width] + @columns.speeds[cell]
  vec2(F32(x), F32(y)) / (2 * speed_unit)
}
