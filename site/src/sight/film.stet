// A drink spreads along the walls that it likes, in a film that's too thin to draw to scale, and
// some of it lies in cells that the picture shows as wall. This says where to draw it anyway.
import shading { smoothstep }
import ../bodies
import ../cabin { Cabin }
import ../drink { Amount }
import ./gaps
import ../grid { Cell, Side }
import ../tension
import ../vessel { Vessel }

// A film stops spreading when it has thinned to a wisp, so it never gets as faint as this.
const faintest: Amount = tension.wisp / 4

// The film in one cell. The wall there is `damp` if it has any, and `wet` too if that's enough to
// sip through. Drink that has no open air near it is `buried`. Those each run from 0.0 to 1.0.
pub data Film { damp: F32 = 0, wet: F32 = 0, buried: F32 = 0, tint: F32 = 0 }

pub fn is_in(room: Cabin, cell: Cell) -> Bool {
  room.liquid.amounts[cell] > faintest and room.walls.is_beside(cell)
}

// Each cell's film. `outline` is the walls', and `tints` has a number for each cell.
pub fn of(room: Cabin, outline: [F32], tints: [F32]) -> List<Film> {
  var films = List.filled(grid.cell_count, Film {})
  for cell, amount in room.liquid.amounts {
    if not is_in(room, cell) { continue }
    reach = reach_of(cell, room.walls)
    is_by_air = room.walls.is_open(cell) and reach.any(near => gaps.is_seen(outline, near))
    damp = smoothstep(F32(faintest), F32(2 * faintest), F32(amount))
    wet: F32 = if amount >= bodies.least_wet { 1 } else { 0 }
    for near in reach {
      edit film = films[near]

      // Several cells may reach this one, and a cell gives its tint only if it's stronger than the
      // film so far. So a wet cell beats a damp one, and a tie goes to the first in the grid's
      // order. But a buried film doesn't record wetness, so there the last wet cell wins.
      if damp + wet > max(film.damp, film.buried) + film.wet { film.tint = tints[cell] }
      if is_by_air {
        (film.damp, film.wet) = (max(film.damp, damp), max(film.wet, wet))
      } else {
        film.buried = max(film.buried, damp)
      }
    }
  }

  films
}

// A cell, and those around it that are on the same side of the wall.
fn reach_of(cell: Cell, walls: Vessel) -> List<Cell> {
  var cells: List<Cell> = [cell]
  if not walls.is_open(cell) { return cells }
  for side in Side.all {
    beside = grid.neighbor(cell, side) else continue
    if not walls.is_open(beside) { continue }
    cells.push(beside)
    for turn in Side.all {
      corner = grid.neighbor(beside, turn) else continue
      if turn.x * side.x + turn.y * side.y == 0 and walls.is_open(corner) { cells.push(corner) }
    }
  }

  cells
}
