// The cabin, with a cup and a drink in it, and all that a person can do to them.
import shading { Vec2, smoothstep }
import ./bodies
import ./design { Design }
import ./drink { Amount, Drink, full }
import ./flow { Flow, Thrust }
import ./grid { Cell, Side }
import ./regions { Region, nothing_leaked }
import ./seepage { Seepage }
import ./sips
import ./tally { Fate, Tally, milliliter }
import ./terrain { Terrain }
import ./vessel { Stroke, Vessel }

pub const lip_radius: F32 = 3
pub const puff_radius: F32 = 9
const spout_radius: F32 = 3
const thrust_strength = 120

// The pouch gives no more while this much is left undrunk, since each wet cell takes time to move.
pub const most_undrunk = 500 * milliliter

// `thrust` is the side that the engines make the drink fall toward.
pub type Cabin {
  pub readonly walls: Vessel,
  pub readonly liquid: Drink = Drink(),
  pub readonly motion: Flow = Flow(),
  pub lip: Vec2,
  pub spout: Vec2,
  pub thrust: Side? = none,
  ground: Terrain,
  seeping: Seepage = Seepage(),
}
  // The liquid feels the walls that are there now.
  claim every cell: Cell { @ground.is_open[cell] == @walls.is_open(cell) }

// It has just this cup in it, and no thrust.
pub spec fn Cabin.holds(self, cup: Design) -> Bool {
  identical((@walls, @lip, @spout), (Vessel(cup.strokes), cup.lip, cup.spout)) and @thrust is none
}

pub spec fn Cabin.is_fresh(self, cup: Design) -> Bool { @holds(cup) and @liquid.served == 0 }

pub fn Cabin.new(cup: Design) -> Cabin {
  claim result.is_fresh(cup)

  walls = Vessel(cup.strokes)
  Cabin { ground: Terrain.of(walls), walls, lip: cup.lip, spout: cup.spout }
}

// Moves everything on by a sixtieth of a second.
pub fn Cabin.tick(edit self) {
  // No liquid gets into or out of any part of the cabin that's sealed off by walls that have set.
  claim nothing_leaked(
    old @liquid.amounts,
    @liquid.amounts,
    (old @seeping).lets_in(@ground.is_open),
  )
  claim identical(@walls, old @walls)

  @seeping.tick(edit @liquid, @ground.is_open)
  push = @thrust.map(side => Thrust { x: side.x * thrust_strength, y: side.y * thrust_strength })
  @motion.tick(edit @liquid, @ground, push else Thrust {})
}

// The direction in which loose things fall, which is zero without thrust.
pub fn Cabin.fall(self) -> Vec2 { @thrust.map(side => side.direction()) else Vec2.zero() }

pub fn Cabin.fates(self) -> List<Fate> {
  claim result == tally.fates(@liquid.amounts, @walls, grid.cells_around(@lip, lip_radius))

  tally.fates(@liquid.amounts, @walls, @lip_cells())
}

pub fn Cabin.tally(self) -> Tally {
  claim result.adds_up() and result.served == @liquid.served and result.drunk == @liquid.drunk
  claim result.at_lip == tally.amount_with(:at_lip, @liquid.amounts, @fates())
  claim result.stranded == tally.amount_with(:stranded, @liquid.amounts, @fates())
  claim result.floating == tally.amount_with(:floating, @liquid.amounts, @fates())

  Tally.of(@liquid, @fates())
}

// ## The cup

pub fn Cabin.draw(edit self, strokes: [Stroke]) {
  var walls = copy @walls
  for stroke in strokes { walls.draw(stroke) }
  @put_up(walls)
}

// Swaps the cup for another, and leaves the drink where it is.
pub fn Cabin.rebuild(edit self, cup: Design) {
  (@lip, @spout) = (cup.lip, cup.spout)
  @put_up(Vessel(cup.strokes))
}

fn Cabin.put_up(edit self, take walls: Vessel) {
  claim identical(@liquid, old @liquid)

  // A dry wall that has set never goes soft again.
  claim every cell in @seeping.soft {
    (old @seeping.soft).has(cell) or (old @walls).is_open(cell) or @liquid.amounts[cell] > 0
  }

  ground = Terrain.of(walls)
  @seeping.soften(@ground.is_open, ground.is_open, @liquid.amounts)
  (@walls, @ground) = (walls, ground)
}

// ## The drink

// For each cell, whether it's open and under the spout's ring.
spec fn Cabin.open_under_spout(self) -> [Bool] {
  range_list(0, grid.cell_count)
    .map(cell => @walls.is_open(cell) and grid.is_within(cell, @spout, spout_radius))
}

spec fn Cabin.is_nearest_to_spout(self, cell: Cell) -> Bool {
  is_open = @open_under_spout()
  is_open[cell] and every other: Cell {
    not is_open[other]
      or (grid.center(cell) - @spout).length() <= (grid.center(other) - @spout).length()
  }
}

// One tick's worth from the pouch, up to `limit` served in all. It stops if there's no room.
pub fn Cabin.squeeze(edit self, limit: Int = Int.max_value()) {
  claim old @liquid.served <= @liquid.served <= max(limit, old @liquid.served)
  claim @liquid.served - @liquid.drunk <= max(most_undrunk, old @liquid.served - old @liquid.drunk)
  claim @liquid.drunk == old @liquid.drunk

  // It pours only at the spout, and never into a wall.
  claim every cell: Cell {
    @liquid.amounts[cell] == (old @liquid.amounts)[cell]
      or (@walls.is_open(cell) and grid.is_within(cell, @spout, spout_radius))
  }

  // However walls divide the ring, it pours on only one side of them.
  claim every side: Region {
    if regions.is_sealed(side, (old self).open_under_spout()) {
      regions.changes_only_one_side(side, old @liquid.amounts, @liquid.amounts)
    }
  }

  // That side is the one that `outlet` chooses.
  claim every cell: Cell {
    @liquid.amounts[cell] == (old @liquid.amounts)[cell] or (old self).outlet().has(cell)
  }

  cells = @outlet()
  offers = cells.map(cell => @room_to_pour(cell))
  whole = offers.sum()
  left = min(limit - @liquid.served, most_undrunk - (@liquid.served - @liquid.drunk))
  poured = min(whole, left)
  if poured <= 0 { return }

  // If there isn't enough for them all, each gets its share, or the drink would lean to one side.
  var carry = 0
  for at, cell in cells {
    invariant 0 <= carry < whole
    invariant (@liquid.served - old @liquid.served) * whole + carry == poured * offers[..at].sum()
    invariant every other: Cell {
      @liquid.amounts[other] == (old @liquid.amounts)[other]
        or (@ground.is_open[other] and cells.has(other))
    }

    due = offers[at] * poured + carry
    @liquid.serve(cell, due / whole)
    carry = due % whole
  }
}

// The open cells under the spout's ring, in rows. Where walls divide them, it's just the part that
// comes nearest to the spout. If two parts tie, it's neither, since choosing would favor a
// direction.
fn Cabin.outlet(self) -> List<Cell> {
  claim every cell in result {
    @walls.is_open(cell) and grid.is_within(cell, @spout, spout_radius)
  }

  claim every side: Region {
    if regions.is_sealed(side, @open_under_spout()) {
      every cell in result { side.has(cell) == side.has(result[0]) }
    }
  }

  // It's on the same side as every nearest cell, so it's empty if a wall comes between two of them.
  claim every side: Region {
    every closest: Cell {
      if grid.is_in_cabin(@spout)
          and regions.is_sealed(side, @open_under_spout())
          and @is_nearest_to_spout(closest) {
        every cell in result { side.has(cell) == side.has(closest) }
      }
    }
  }

  open = grid.cells_around(@spout, spout_radius).filter(cell => @ground.is_open[cell])
  nearest = open.min_by(cell => @distance_to_spout(cell)) else return []
  part = bodies.island_of(nearest, open)
  prove every side: Region {
    if regions.is_sealed(side, @open_under_spout()) {
      every cell in part { side.has(cell) == side.has(nearest) }
    }
  } by {
    regions.stays_on_one_side(side, @open_under_spout(), part, nearest)
  }

  least = @distance_to_spout(nearest)
  if open.any(cell => @distance_to_spout(cell) <= least and not part.has(cell)) { return [] }
  prove every closest: Cell {
    if grid.is_in_cabin(@spout) and @is_nearest_to_spout(closest) {
      open.has(closest) and @distance_to_spout(closest) <= least and part.has(closest)
    }
  }

  open.filter(cell => part.has(cell))
}

fn Cabin.distance_to_spout(self, cell: Cell) -> F32 { (grid.center(cell) - @spout).length() }

// The most that the pouch can put in an open cell in one tick.
fn Cabin.room_to_pour(self, cell: Cell) -> Amount {
  (full * 11 / 10 - @ground.taken[cell] - @liquid.amounts[cell]).clamp(0, full / 5)
}

// One tick's worth of a sip, which takes no more than `limit`.
pub fn Cabin.sip(edit self, limit: Amount) {
  spec before = old @liquid.amounts
  spec ring = grid.cells_around(old @lip, lip_radius)
  spec connected = bodies.connected_to(ring, before).cells

  // It takes only liquid that a chain of wet cells joins to a cell under the pink ring.
  claim every cell in ring { grid.is_within(cell, @lip, lip_radius) }
  claim bodies.leads_back(connected, ring, before) and every cell in 0..grid.cell_count {
    connected.has(cell) or @liquid.amounts[cell] == before[cell]
  }

  // It takes something exactly when there's room, and a wet cell anywhere under the ring.
  claim if grid.is_in_cabin(@lip) {
    (@liquid.drunk > old @liquid.drunk)
      == (limit >= sips.least_room and any cell: Cell {
        grid.is_within(cell, @lip, lip_radius) and before[cell] >= bodies.least_wet
      })
  }

  claim 0 <= @liquid.drunk - old @liquid.drunk <= limit
  claim @liquid.served == old @liquid.served and identical(@lip, old @lip)

  @liquid.sip(@lip_cells(), limit)
}

fn Cabin.lip_cells(self) -> List<Cell> { grid.cells_around(@lip, lip_radius) }

// When the cabin is knocked, the whole drink lurches at this velocity, in cells a second.
pub fn Cabin.bump(edit self, velocity: Vec2) { @motion.push(_ => velocity) }

// One tick's worth of a puff of air, which hurries the liquid near it.
pub fn Cabin.blow(edit self, place: Vec2, wind: Vec2) {
  @motion.push(other => wind * (0.08 * smoothstep(puff_radius, 0, (other - place).length())))
}

// Takes the drink away, and starts the count again.
pub fn Cabin.mop(edit self) { (@liquid, @motion) = (Drink(), Flow()) }
