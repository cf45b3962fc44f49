import shading { vec2 }
import ./vessel { Stroke }

fn serve_column(edit liquid: Drink, x: Int, top: Int, cells: Int) {
  for y in top..top + cells { liquid.serve(grid.cell_at(x, y), full) }
}

test "each body counts as a whole, by what it touches" {
  walls = Vessel([Stroke { brush: :wall, start: vec2(20, 40), end: vec2(60, 40) }])
  var liquid = Drink()
  serve_column(edit liquid, 25, 42, 8)    // This hangs from the wall, and reaches the lip.
  serve_column(edit liquid, 35, 42, 12)   // This just hangs from the wall.
  serve_column(edit liquid, 45, 45, 20)   // This is clear of it.
  serve_column(edit liquid, 3, 45, 4)     // This rests on the cabin's padding, which isn't the cup.
  liquid.serve(grid.cell_at(35, 54), 99)  // This is the fringe of the second.

  tally = Tally.of(liquid, fates(liquid.amounts, walls, [grid.cell_at(25, 49)]))
  expect tally.at_lip == 8 * full and tally.stranded == 12 * full + 99
  expect tally.in_milliliters() == Tally { served: 11, at_lip: 2, stranded: 3, floating: 6 }
}

test "thirds of a milliliter still add up" {
  third = milliliter / 3
  tally = Tally { served: 3 * third, drunk: third, at_lip: third, floating: third }
  expect tally.in_milliliters() == Tally { served: 1, floating: 1 }
}

type Coordinate = Int where 0 <= it < 14
data Streak { x: Coordinate, y: Coordinate, length: Coordinate, is_upright: Bool }

// Takes each place in turn, and joins it with all the groups that it touches.
fn plain_bodies(places: [(Int, Int)]) -> List<List<(Int, Int)>> {
  var groups = List<List<(Int, Int)>>()
  for (x, y) in places {
    var joined: List<(Int, Int)> = [(x, y)], others = List<List<(Int, Int)>>()
    for group in groups {
      if group.any(((u, v)) => (u - x).abs() + (v - y).abs() <= 1) {
        joined.extend(group)
      } else {
        others.push(group)
      }
    }

    groups = others + [joined]
  }

  groups
}

test "any bodies are counted as a plain search for what they touch would count them" (
  streaks: [Streak; 6],
  lip: (Coordinate, Coordinate),
) {
  // The wall's surface is at y = 31.8, so the centers of rows up to 32 are within 1.5 of it.
  walls = Vessel([Stroke { brush: :wall, start: vec2(0, 30), end: vec2(100, 30) }])
  var places = List<(Int, Int)>(), liquid = Drink()
  for Streak { x, y, length, is_upright } in streaks {
    for k in 0..=length {
      places.push(if is_upright { (40 + x, 32 + y + k) } else { (40 + x + k, 32 + y) })
    }
  }

  for (x, y) in places { liquid.serve(grid.cell_at(x, y), full / 4) }
  mouth = (40 + lip.0, 32 + lip.1)
  var plain = Tally { served: liquid.served }
  for body in plain_bodies(places) {
    amount = body.size * full / 4
    if body.has(mouth) {
      plain.at_lip += amount
    } else if body.any(((_, y)) => y == 32) {
      plain.stranded += amount
    } else {
      plain.floating += amount
    }
  }

  expect Tally.of(liquid, fates(liquid.amounts, walls, [grid.cell_at(mouth.0, mouth.1)])) == plain
}
