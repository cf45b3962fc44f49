// The motion of the liquid along one axis.
import ./drink { Drink }
import ./grid { Cell }
import ./regions { Region, amount_in }
import ./tension { Pair }

// The pairs of cells that lie along rows, or else those along columns. Each is listed under its
// first cell, and its second is `stride` further on. `flows` is what moved in the last step.
pub data Pairs {
  stride: Int,
  speeds: List<Int> = List.filled(grid.cell_count, 0),
  next_speeds: List<Int> = List.filled(grid.cell_count, 0),
  flows: List<Int> = List.filled(grid.cell_count, 0),
}

pub fn Pairs.stop_sleepers(edit self, cells: [Cell], is_awake: [Bool]) {
  for cell in cells {
    if is_awake[cell] and is_awake[cell + @stride] { continue }
    @speeds[cell] = 0
    @flows[cell] = 0
  }
}

// A pair's speed, blended with those of the four pairs around it. Liquid that flows in brings its
// speed along, which gives the drink its momentum, and the rest is viscosity.
pub fn Pairs.mixed_speed(self, across: Pairs, cell: Cell, amounts: [Int]) -> Int {
  (back, on) = (cell - @stride, cell + @stride)
  (left, right) = (cell - across.stride, cell + across.stride)
  mass = @mass(cell, amounts)
  from_back = share(@flows[back] + @flows[cell], mass, @mass(back, amounts))
  from_on = share(-@flows[on] - @flows[cell], mass, @mass(on, amounts))
  from_left = share(across.flows[left] + across.flows[left + @stride], mass, @mass(left, amounts))
  from_right = share(-across.flows[cell] - across.flows[on], mass, @mass(right, amounts))

  speed = @speeds[cell]
  change = from_back * (@speeds[back] - speed)
    + from_on * (@speeds[on] - speed)
    + from_left * (@speeds[left] - speed)
    + from_right * (@speeds[right] - speed)
  speed + change / max(mass, from_back + from_on + from_left + from_right)
}

fn Pairs.mass(self, cell: Int, amounts: [Int]) -> Int { amounts[cell] + amounts[cell + @stride] }

fn share(inflow: Int, mass: Int, other_mass: Int) -> Int {
  max(inflow, 0) + min(mass, other_mass) / 20
}

pub fn Pairs.find_flows(edit self, cells: [Cell], amounts: [Int]) {
  claim every cell in cells { @flows.get(cell) == 0 or @next_speeds.get(cell) != 0 }

  for cell in cells {
    speed = @next_speeds[cell]
    @speeds[cell] = speed
    @flows[cell] = Pair { first: amounts[cell], second: amounts[cell + @stride] }.flow(speed)
  }
}

pub fn Pairs.carry(self, cells: [Cell], edit liquid: Drink) {
  // A region keeps its liquid, unless some pair that lies across its edge has a flow.
  claim every region: Region {
    if every cell in cells {
      @flows.get(cell) == 0
        or (0 <= cell + @stride < grid.cell_count
          and region.has(cell) == region.has(cell + @stride))
    } {
      amount_in(region, liquid.amounts) == amount_in(region, old liquid.amounts)
    }
  }

  for cell in cells {
    amount = @flows[cell]
    if amount > 0 { liquid.shift(cell, cell + @stride, amount) }
    if amount < 0 { liquid.shift(cell + @stride, cell, -amount) }
  }
}

pub fn Pairs.mean_speed(self, cells: [Cell], amounts: [Int]) -> Int {
  var momentum = 0, total = 0
  for cell in cells {
    momentum += @mass(cell, amounts) * @speeds[cell]
    total += @mass(cell, amounts)
  }

  momentum / max(total, 1)
}

pub fn Pairs.set_mean_speed(edit self, cells: [Cell], amounts: [Int], speed: Int) {
  change = speed - @mean_speed(cells, amounts)
  for cell in cells {
    if @mass(cell, amounts) > 0 { @speeds[cell] += change }
  }
}
